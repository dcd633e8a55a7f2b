// The outlines of where a desk is being moved to: the block that's under the viewer's hand, and the
// block that's being cleared for it.
import gpu
import graphics { RenderPass }
import shading { Quad, Rgb, Rgba, Vec2, fract, rgb, vec2 }
import ../warehouse/desks { DeskId }
import ../warehouse/grid { Block }
import ../warehouse/warehouse { Warehouse }
import ./shapes { box, center_of_block, cover, stroke }

const half_size = vec2(2.62, 1.12)
const hazard_color = rgb(1, 0.75, 0.02)
const allowed_color = rgb(0.9, 1, 0.95)
const refused_color = rgb(1, 0.04, 0.04)

// The stripes creep along by one stripe in this many ticks.
const stripe_ticks = 20.0

// The viewer is dragging this desk over this block.
pub data Grip { desk: DeskId, block: Block }

// A line leads from the desk at `from` to the outline at `to`.
data Outline { from: Vec2, to: Vec2, color: Rgb, stripes: F32 }

pub fn draw(edit pass: RenderPass, house: Warehouse, grip: Grip?, time: F64, pixel_size: F32) {
  var outlines = house.desks.filter_map(desk => Outline {
    from: center_of_block(desk.block),
    to: center_of_block(try desk.next_block),
    color: hazard_color,
    stripes: 1,
  })

  if grip is some(Grip { desk, block }) {
    outlines.push(Outline {
      from: center_of_block(house.desks[desk].block),
      to: center_of_block(block),
      color: if house.can_move_desk(desk, block) { allowed_color } else { refused_color },
      stripes: 0,
    })
  }

  phase = F32(time % stripe_ticks / stripe_ticks)
  pass.draw_quads(
    gpu.Buffer.of(outlines),
    :alpha,
    outline => Quad.stroke(outline.from, outline.to + vec2(0.001, 0), 3),
    (pixel, outline) => outline.color_at(pixel.position_2d(), phase, pixel_size),
  )
}

fn Outline.color_at(self, at: Vec2, phase: F32, pixel_size: F32) -> Rgba {
  edge = box(at - @to, half_size, 0.2)
  border = cover(edge.abs() - 0.1, pixel_size)
  stripe =
    cover((fract((at.x + at.y) * 1.6 - phase) - 0.5).abs() - 0.2, pixel_size * 2.3) * @stripes

  dash = cover((fract((at - @from).length() * 1.5 - phase) - 0.5).abs() - 0.27, pixel_size * 1.5)
  is_between = edge > 0 and box(at - @from, half_size, 0.2) > 0
  line = if is_between { cover(stroke(at, @from, @to, 0.06), pixel_size) * dash } else { 0 }
  (@color * (1 - stripe * border * 0.97)).with_alpha(
    max(max(border, line), cover(edge, pixel_size) * 0.08)
  )
}

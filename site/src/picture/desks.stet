// The packing desks, with their packers and the orders in their cubbyholes.
import gpu
import graphics { RenderPass }
import shading { Quad, Rgb, Rgba, Vec2, abs, floor, rgb, smoothstep, vec2 }
import ../warehouse/desks { Desk, Side }
import ../warehouse/stock { Stock }
import ../warehouse/warehouse { Warehouse }
import ./shapes { box, center_of_block, cover, disc, stroke }

const half_size = vec2(2.46, 0.96)
const top_color = rgb(0.78, 0.7, 0.56)
const cubby_color = rgb(0.014, 0.014, 0.022)
const vest_color = rgb(0.45, 0.85, 0.05)
const skin_color = rgb(0.55, 0.3, 0.17)
const hair_color = rgb(0.05, 0.025, 0.015)
pub const cardboard_color = rgb(0.55, 0.32, 0.13)

// A finished order is shown in its box for this long before it leaves.
const boxed_ticks = 7

// There's a square wall of five by five cubbyholes at each end of a desk.
const cubby_pitch: F32 = 0.34
const wall_offset: F32 = 1.5
const line_pitch: F32 = 0.135

// Where a cubbyhole is, from the middle of its desk.
pub fn cubby_offset(cubby: Int) -> Vec2 {
  wall = vec2(if cubby < 25 { -wall_offset } else { wall_offset }, 0)
  wall + vec2(F32(cubby % 5 - 2), F32(cubby / 5 % 5 - 2)) * cubby_pitch
}

// Where a line of an order is, from the middle of its cubbyhole.
pub fn line_offset(line: Int) -> Vec2 {
  (vec2(F32(line % 2), F32(line / 2 % 2)) - 0.5) * line_pitch
}

// Each `reach` is how far a packer's hands are stretched toward the aisle, from 0.0 to 1.0.
data Top { center: Vec2, north_reach: F32, south_reach: F32 }

pub fn draw(edit pass: RenderPass, house: Warehouse, colors: [Rgb], time: F64, pixel_size: F32) {
  tops = house.desks.map(desk => Top {
    center: center_of_block(desk.block),
    north_reach: reach_of(house, desk, :north, time),
    south_reach: reach_of(house, desk, :south, time),
  })

  pass.draw_quads(
    gpu.Buffer.of(tops),
    :alpha,
    top => Quad.rectangle(top.center, half_size * 2 + 0.1, 0),
    (pixel, top) => top.color_at(pixel.position_2d() - top.center, pixel_size),
  )
  pass.draw_quads(
    gpu.Buffer.of(
      house.desks.flat_map(desk => marks_of(desk, house.errands.stock, colors, house.now))
    ),
    :alpha,
    mark => Quad.square(mark.center, mark.size + pixel_size),
    (pixel, mark) => mark.color_at(pixel.position_2d() - mark.center, pixel_size),
  )
}

// A packer's arms work to and fro while a shelf stands at the dock.
fn reach_of(house: Warehouse, desk: Desk, side: Side, time: F64) -> F32 {
  robot = house.fleet.traffic.robot_on(desk.dock(side)) else return 0
  if F64(house.trips[robot].busy_until) < time - 1.0 { return 0 }
  0.6 + 0.4 * F32((time * 1.3).sin())
}

fn Top.color_at(self, at: Vec2, pixel_size: F32) -> Rgba {
  edge = box(at, half_size, 0.14)
  on_wall = vec2(abs(at.x) - wall_offset, at.y)
  in_cubby = on_wall - (on_wall / cubby_pitch + 0.5).map(floor) * cubby_pitch
  hole = max(box(in_cubby, vec2(0.152, 0.152), 0.03), box(on_wall, vec2(0.85, 0.85), 0))
  bay = box(vec2(at.x, abs(at.y) - 0.75), vec2(0.5, 0.55), 0.2)
  desk = (top_color * (1 - smoothstep(-0.05, 0, edge) * 0.35))
    .mix(cubby_color, cover(hole, pixel_size))
    .mix(cubby_color, cover(box(at, vec2(0.26, 0.11), 0.11), pixel_size))
    .mix(top_color * 0.16, cover(bay, pixel_size))

  reach = if at.y < 0 { @north_reach } else { @south_reach }
  with_packer(desk, vec2(at.x, abs(at.y) - 0.48), reach, pixel_size)
    .with_alpha(cover(edge, pixel_size))
}

// A packer from above, who faces along y.
fn with_packer(under: Rgb, at: Vec2, reach: F32, pixel_size: F32) -> Rgb {
  mirrored = vec2(abs(at.x), at.y)
  effort = if at.x < 0 { reach } else { reach * (1.4 - reach) }
  hand = vec2(0.24 - effort * 0.1, 0.2 + effort * 0.22)
  under
    .mix(skin_color, cover(disc(mirrored - hand, 0.06), pixel_size))
    .mix(
      vest_color * 0.6,
      cover(stroke(mirrored, vec2(0.26, 0), hand * vec2(1, 0.75), 0.06), pixel_size),
    )
    .mix(vest_color, cover(box(at, vec2(0.31, 0.13), 0.13), pixel_size))
    .mix(skin_color, cover(disc(at - vec2(0, 0.06), 0.125), pixel_size))
    .mix(hair_color, cover(disc(at - vec2(0, 0.01), 0.135), pixel_size))
}

// Something in a cubbyhole. `size` is half its width, and `fill` is how solid it is inside its
// outline.
data Mark { center: Vec2, size: F32, color: Rgb, fill: F32 }

// An item is an outline while it's wanted, faint once it's promised, and solid when it's packed.
fn marks_of(desk: Desk, stock: Stock, colors: [Rgb], now: Int) -> List<Mark> {
  var marks = List<Mark>()
  for index, place in desk.cubbies {
    cubby = place else continue
    center = center_of_block(desk.block) + cubby_offset(index)
    if cubby.ships_at is some(time) and time - now <= boxed_ticks {
      marks.push(Mark { center, size: 0.12, color: cardboard_color, fill: 1 })
      continue
    }

    for k, line in stock.lines_of(cubby.order) {
      (product, fill) = match line {
        :blank => continue
        :wanted(wanted) => (wanted, F32(0))
        :promised(slot) => (stock.labels[slot], F32(0.22))
        :packed(item) => (stock.product_of(item), F32(1))
      }

      marks.push(Mark {
        center: center + line_offset(k),
        size: 0.058,
        color: colors[Int(product)],
        fill,
      })
    }
  }

  marks
}

fn Mark.color_at(self, at: Vec2, pixel_size: F32) -> Rgba {
  edge = box(at, vec2(@size, @size), 0.02)
  outline = cover(edge, pixel_size) - cover(edge + 0.012, pixel_size)
  @color.with_alpha(max(outline, cover(edge, pixel_size) * @fill))
}

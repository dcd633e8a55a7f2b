// The lanes that the viewer has painted, with arrows that stream along them.
import gpu
import graphics { RenderPass }
import shading { Quad, Rgba, Vec2, fract, rgb, smoothstep, vec2, white }
import ../warehouse/aisles { Aisles }
import ./motion { toward }
import ./shapes { center_of, chevron, cover, facing, stroke }

const paint_color = rgb(0.22, 1, 0.3)
const half_width: F32 = 0.36

// The undercoat is like green glass, so robots show through it and the map's red shows beside it.
const undercoat_half_width: F32 = 0.28
const undercoat_color = rgb(0.04, 0.5, 0.08)

// The arrows move one square in this many ticks.
const stream_ticks = 15.0

data Stripe { from: Vec2, to: Vec2, heading: Vec2 }

fn stripes_of(aisles: Aisles) -> List<Stripe> {
  aisles.painted_lanes().filter_map(lane => Stripe {
    from: center_of(lane.start),
    to: center_of(try lane.end()),
    heading: toward(lane.direction),
  })
}

// Tints what's been drawn over the painted lanes, so that paint which is drawn next will show.
pub fn draw_undercoat(edit pass: RenderPass, aisles: Aisles, pixel_size: F32) {
  pass.draw_quads(
    gpu.Buffer.of(stripes_of(aisles)),
    :multiply,
    stripe => Quad.stroke(stripe.from, stripe.to, 0.7),
    (pixel, stripe) => {
      edge = stroke(pixel.position_2d(), stripe.from, stripe.to, undercoat_half_width)
      white.mix(undercoat_color, cover(edge, pixel_size)).opaque()
    },
  )
}

pub fn draw(edit pass: RenderPass, aisles: Aisles, time: F64, pixel_size: F32) {
  // Keeping the brighter color lets stripes meet without a seam, and trails shine through them.
  phase = F32(time % stream_ticks / stream_ticks)
  pass.draw_quads(
    gpu.Buffer.of(stripes_of(aisles)),
    :max,
    stripe => Quad.stroke(stripe.from, stripe.to, 0.7),
    (pixel, stripe) => stripe.color_at(pixel.position_2d(), phase, pixel_size),
  )
}

fn Stripe.color_at(self, at: Vec2, phase: F32, pixel_size: F32) -> Rgba {
  (edge, along) = (stroke(at, @from, @to, half_width), facing(at - @from, @heading))
  is_between_ends = 0 <= along.x <= (@to - @from).length()
  arrow = chevron(vec2(fract(along.x - phase) - 0.5, along.y), 0.2, 0.05)
  band = max(cover(edge, pixel_size) * 0.13, smoothstep(0.34, -0.2, edge) * 0.05)
  (
    paint_color * max(band, if is_between_ends { cover(arrow, pixel_size) * 0.9 } else { 0 })
  ).opaque()
}

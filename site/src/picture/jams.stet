// The map of where robots stood blocked in a shift, with the numbers that its desks had.
import gpu
import graphics { RenderPass }
import shading { Quad, Rgba, Vec2, rgb, smoothstep, vec2, white }
import ../warehouse/shift { Outcome }
import ../warehouse/ticks { ticks_per_second }
import ./shapes { center_of, center_of_block, cover, disc, stroke }

// The goods are dimmed to this share of their light, so that the map stands out from them.
pub const goods_share: F32 = 0.16

const brief_color = rgb(1, 0.03, 0.02)
const long_color = rgb(1, 0.55, 0.2)

// A square is half as strong as can be after this long. It's the same for every shift, so that
// their maps can be compared.
const half_ticks = 8 * ticks_per_second

const badge_radius: F32 = 0.9

// `strength` rises from 0.0 toward 1.0.
data Jam { center: Vec2, strength: F32 }

data Badge { center: Vec2, desk: u32 }

pub fn draw(edit pass: RenderPass, outcome: Outcome, pixel_size: F32) {
  var jams = List<Jam>(), badges = List<Badge>()
  for square, ticks in outcome.tally.blocked_ticks {
    if ticks == 0 { continue }
    jams.push(Jam { center: center_of(square), strength: F32(ticks) / F32(ticks + half_ticks) })
  }

  for desk, block in outcome.plan.blocks {
    badges.push(Badge { center: center_of_block(block), desk: u32(desk) })
  }

  pass.draw_quads(
    gpu.Buffer.of(jams),
    :alpha,
    jam => Quad.square(jam.center, 1.2),
    (pixel, jam) => jam.color_at(pixel.position_2d() - jam.center),
  )
  pass.draw_quads(
    gpu.Buffer.of(badges),
    :alpha,
    badge => Quad.square(badge.center, badge_radius + pixel_size),
    (pixel, badge) => badge.color_at(pixel.position_2d() - badge.center, pixel_size),
  )
}

fn Jam.color_at(self, at: Vec2) -> Rgba {
  brief_color.mix(long_color, @strength * @strength * @strength)
    .with_alpha(smoothstep(0.6 + @strength * 0.6, 0.1, at.length()) * @strength)
}

// Each of the numerals from 1 to 5 is a line through six points, in a box that's 2 by 2.
const numerals: [[(F32, F32); 6]; 5] = [
  [(-0.7, -0.5), (0.1, -1), (0.1, 1), (0.1, 1), (0.1, 1), (0.1, 1)],
  [(-1, -1), (1, -1), (1, 0), (-1, 0), (-1, 1), (1, 1)],
  [(-1, -1), (1, -1), (-0.2, -0.1), (1, 0.2), (0.8, 1), (-1, 1)],
  [(1.2, 0.4), (-1.2, 0.4), (0.6, -1), (0.6, 1), (0.6, 1), (0.6, 1)],
  [(1, -1), (-1, -1), (-1, 0), (1, 0), (1, 1), (-1, 1)],
]

fn Badge.color_at(self, at: Vec2, pixel_size: F32) -> Rgba {
  edge = disc(at, badge_radius)
  var ink = (edge + 0.04).abs() - 0.04
  for leg in 0..5 {
    (from, to) = (numerals[Int(@desk)][leg], numerals[Int(@desk)][leg + 1])
    ink = min(
      ink,
      stroke(at, vec2(from.0 * 0.27, from.1 * 0.46), vec2(to.0 * 0.27, to.1 * 0.46), 0.08),
    )
  }

  (white * cover(ink, pixel_size)).with_alpha(cover(edge, pixel_size))
}

// The keyboard's marker. It's white with a dark edge, so that it shows on a desk as well as the
// floor.
import gpu
import graphics { RenderPass }
import shading { Quad, Rgba, Vec2, vec2, white }
import ./shapes { cover, disc, stroke }

pub fn draw(edit pass: RenderPass, point: Vec2, pixel_size: F32) {
  pass.draw_quads(
    gpu.Buffer.of([point]),
    :alpha,
    center => Quad.square(center, 1.8),
    (pixel, center) => color_at((pixel.position_2d() - center).abs(), pixel_size),
  )
}

fn color_at(at: Vec2, pixel_size: F32) -> Rgba {
  spokes = min(stroke(at, vec2(0.9, 0), vec2(1.4, 0), 0), stroke(at, vec2(0, 0.9), vec2(0, 1.4), 0))
  edge = min(disc(at, 0.9).abs(), spokes) - 0.08
  (white * cover(edge, pixel_size)).with_alpha(cover(edge - 0.14, pixel_size))
}

// The concrete, with its parking spots and the arrows in its aisles.
import gpu
import graphics { RenderPass, Texture }
import shading { Camera2d, Vec2, floor, noise, rgb, vec2 }
import ../warehouse/aisles { Aisles }
import ../warehouse/grid
import ./motion { toward }
import ./shapes { box, chevron, cover, facing, square_nearest }

pub const size = vec2(F32(grid.width), F32(grid.height))

// The floor and a margin round it, which is what the textures of light cover.
pub const lit_area = Camera2d { top_left: vec2(-4, -4), size: size + 8 }

const outside_color = rgb(0.003, 0.004, 0.008)
const concrete_color = rgb(0.004, 0.005, 0.011)
const bold_arrow_color = rgb(0.5, 0.56, 0.66)
const trail_color = rgb(0.06, 0.07, 0.09)

// `arrow` is zero where there's none. Unpainted ones are bold while the viewer paints or rubs out.
data Tile { arrow: Vec2, is_bold: Bool, is_spot: Bool }

fn tiles_of(aisles: Aisles, has_bold_arrows: Bool) -> List<Tile> {
  List.filled_by(grid.square_count, square => Tile {
    arrow: aisles.arrows[square].map(arrow => toward(arrow.direction)) else Vec2.zero(),
    is_bold: has_bold_arrows and aisles.arrows[square]?.is_painted == false,
    is_spot: grid.is_spot(square),
  })
}

pub fn draw(
  edit pass: RenderPass,
  aisles: Aisles,
  has_bold_arrows: Bool,
  glow: Texture,
  trails: Texture,
  pixel_size: F32,
) {
  tiles = gpu.Buffer.of(tiles_of(aisles, has_bold_arrows))
  pass.fill(pixel => {
    at = pixel.position_2d()
    uv = (at - lit_area.top_left) / lit_area.size
    (light, trail) = (glow.sample(uv).rgb(), trails.sample(uv).r)
    tile = tiles.items()[square_nearest(at)]
    concrete = (concrete_color + light * 0.038) * (0.88 + noise(at * 2.3) * 0.24)
    on_tile = at - at.map(floor) - 0.5
    inside = concrete * (1 + tile.marking(on_tile, pixel_size))
      + bold_arrow_color * tile.bold_arrow(on_tile, pixel_size)
      + (light * 0.6 + trail_color) * trail * trail

    from_wall = box(at - size / 2, size / 2 + 0.12, 0.4)
    wall =
      (concrete * 3 + 0.012).mix(outside_color + light * 0.02, cover(0.12 - from_wall, pixel_size))
    wall.mix(inside, cover(from_wall + 0.12, pixel_size))
  })
}

// How much brighter the markings make a point of this tile.
fn Tile.marking(self, at: Vec2, pixel_size: F32) -> F32 {
  if @is_spot {
    return cover(box(at, vec2(0.38, 0.38), 0.08).abs() - 0.012, pixel_size) * 1.2
  }

  if @is_bold or @arrow == Vec2.zero() { return 0 }
  cover(chevron(facing(at, @arrow), 0.13, 0.025), pixel_size) * 1.8
}

fn Tile.bold_arrow(self, at: Vec2, pixel_size: F32) -> F32 {
  if @is_bold { cover(chevron(facing(at, @arrow), 0.24, 0.055), pixel_size) } else { 0 }
}

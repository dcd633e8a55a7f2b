// The goods themselves. There's no quad for each: a shelf's shader looks up the slot under its
// pixel.
import shading { Rgb, Vec2, fract, random, rgb, smoothstep, vec2, white }
import ../warehouse/catalog { Product, slot_count }
import ../warehouse/stock { Stock }
import ../warehouse/warehouse { Warehouse }
import ./shapes { box, cover, disc }

const tray_color = rgb(0.012, 0.013, 0.022)
const glint_color = rgb(1, 0.8, 0.4)
const twinkle_ticks = 45.0

// The GPU is told of each slot in one byte, which is its product plus one of these.
const stocked_code = 32
const promised_code = 64

// Four slots go in each word.
pub fn pack_codes(stock: Stock) -> List<u32> {
  var words = List.filled(slot_count / 4, u32(0))
  for slot, contents in stock.slots {
    state: u32 = match contents {
      :empty => 0
      :stocked(_) => stocked_code
      :promised(_, _) => promised_code
    }

    words[slot >> 2] |= (u32(Int(stock.labels[slot])) | state) <<% ((slot & 3) * 8)
  }

  words
}

fn code_of(words: [u32], slot: Int) -> u32 { (words[slot >> 2] >> ((slot & 3) * 8)) & 255 }

// How a product looks. Its goods twinkle during a craze, and `phase` runs from 0.0 to 1.0 over each
// twinkle.
pub data Look { color: Rgb, twinkle: F32, phase: F32 }

pub fn looks(house: Warehouse, colors: [Rgb], time: F64) -> List<Look> {
  Product.all.map(product => Look {
    color: colors[Int(product)],
    twinkle: if house.is_craze(product) { 1 } else { 0 },
    phase: F32(time % twinkle_ticks / twinkle_ticks),
  })
}

fn Look.color_in(self, slot: Int) -> Rgb {
  glint = smoothstep(0.16, 0, (fract(@phase + random(slot +% slot_count)) - 0.5).abs()) * @twinkle
  @color * (0.6 + random(slot) * 0.55) + glint_color * glint
}

// Here lengths are in slots, from the middle of this one.
pub fn color_at(at: Vec2, slot: Int, codes: [u32], all_looks: [Look], pixel_size: F32) -> Rgb {
  code = code_of(codes, slot)
  if code < stocked_code { return tray_color }
  product = code % stocked_code
  tint = if code >= promised_code { white * 1.2 } else { all_looks[Int(product)].color_in(slot) }

  // From far off the outlines would shimmer, so they fade to a flat patch.
  closeness = smoothstep(0.4, 0.15, pixel_size)
  edge = outline(at, product)
  lit = tint * (1 - (at.x + at.y) * 0.6) + white * (0.3 * smoothstep(0.2, 0, (at + 0.13).length()))
  (tint * 0.85).mix(tray_color.mix(lit, cover(edge, pixel_size)), closeness)
}

// Products that sell about as well have much the same color, so each has a different shape.
fn outline(at: Vec2, product: u32) -> F32 {
  match product % 5 {
    0 => disc(at, 0.43)
    1 => box(at, vec2(0.4, 0.4), 0.08)
    2 => (at.x.abs() + at.y.abs()) * 0.707 - 0.35
    3 => disc(at, 0.29).abs() - 0.15
    else => min(box(at, vec2(0.44, 0.2), 0.1), box(at, vec2(0.2, 0.44), 0.1))
  }
}

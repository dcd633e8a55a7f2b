// The colors of the goods, which run from cool to warm with their popularity.
import shading { Rgb, saturate, srgb }
import ../warehouse/catalog { Product }

// The usual products span the first seven of these. Only a craze reaches the last.
const ramp: [u32; _] = [
  0x14b8a6, 0x1f86e0, 0x4353e0, 0x9444cf, 0xec4385, 0xff7233, 0xffb321, 0xffd92e, 0xfcff5c,
]

const stops_per_tenfold = 7.7
const middle_stop = 3.0

// A color for each product. It goes by how a product compares with the middling one, so a craze for
// one doesn't chill all the others.
pub fn product_colors(popularity: [F64]) -> List<Rgb> {
  middling = popularity.sorted_by(share => (share * 1e9).to_int_clamped())[popularity.size / 2]
  popularity.map(share => along_ramp(middle_stop + (share / middling).log10() * stops_per_tenfold))
}

pub fn highlighted(colors: [Rgb], highlight: Product?) -> List<Rgb> {
  Product.all.map(
    product => colors[Int(product)] * (match highlight {
      none => F32(1)
      some(chosen) => if chosen == product { 1.5 } else { 0.07 }
    })
  )
}

fn along_ramp(stop: F64) -> Rgb {
  below = stop.floor().to_int_clamped(0, ramp.size - 2)
  srgb(ramp[below]).mix(srgb(ramp[below + 1]), saturate(F32(stop) - F32(below)))
}

test "a slow seller is cool, a best seller is warm, and a craze is bright yellow" {
  [slow, _, _, best, craze] =
    product_colors([0.01, 0.02, 0.03, 0.09, 0.8]) else panic("there are five")
  expect slow.b > slow.r * 4 and best.r > best.b * 4
  expect min(craze.r, craze.g) > 0.9
}

// The shelves, seen from above as trays of ten by ten goods.
import gpu
import graphics { Fragment, RenderPass }
import shading { Quad, Rgb, Rgba, Vec2, fract, mix, smoothstep, vec2, white }
import ../warehouse/catalog { ShelfId, SlotId, first_slot, shelf_count, slots_per_shelf }
import ../warehouse/stock { Stock }
import ../warehouse/warehouse { Warehouse }
import ./goods
import ./motion
import ./shapes { box, cover }

const goods_across = 10

// These are half widths. A shelf looks a little larger when it's lifted.
const parked_size: F32 = 0.45
const lifted_size: F32 = 0.49

// The goods take up this much of a shelf's width, and its frame takes the rest.
const tray_share: F32 = 0.9

// Where a slot is, from the middle of its shelf while that's carried.
pub fn slot_offset(slot: Int) -> Vec2 {
  on_tray = vec2(F32(slot % goods_across), F32(slot % slots_per_shelf / goods_across)) + 0.5
  (on_tray / F32(goods_across) - 0.5) * (2 * lifted_size * tray_share)
}

// The slot that's drawn nearest to a point on the floor, if there's a shelf there.
pub fn slot_under(house: Warehouse, point: Vec2, time: F64) -> SlotId? {
  for shelf in 0..shelf_count {
    at = point - motion.shelf_center(house, shelf, time)
    if at.max_abs_component() > 0.5 { continue }
    size = mix(parked_size, lifted_size, motion.shelf_lift(house, shelf, time))
    return first_slot(shelf) + index_on_tray(place_on_tray(at, size))
  }

  none
}

// How many slots a point is from the corner of the tray, given where it is from the shelf's middle.
fn place_on_tray(at: Vec2, shelf_size: F32) -> Vec2 {
  (at / (shelf_size * tray_share) + 1) * (F32(goods_across) / 2)
}

fn index_on_tray(at: Vec2) -> Int {
  at.y.to_int_clamped(0, goods_across - 1) * goods_across + at.x.to_int_clamped(0, goods_across - 1)
}

// `color` is that of the shelf as a whole, for the light that it sheds.
pub data Shelf { first_slot: u32, center: Vec2, lift: F32, color: Rgb }

// Those that are lifted come last, so that they're drawn on top.
pub fn all(house: Warehouse, colors: [Rgb], time: F64) -> List<Shelf> {
  shelves = List.filled_by(shelf_count, shelf => Shelf {
    first_slot: u32(first_slot(shelf)),
    center: motion.shelf_center(house, shelf, time),
    lift: motion.shelf_lift(house, shelf, time),
    color: average_color(house.errands.stock, shelf, colors),
  })

  shelves.filter(shelf => shelf.lift == 0) + shelves.filter(shelf => shelf.lift > 0)
}

// A shelf has three runs of goods, and the middle one is about half of it.
fn average_color(stock: Stock, shelf: ShelfId, colors: [Rgb]) -> Rgb {
  labels = stock.labels[first_slot(shelf)..first_slot(shelf) + slots_per_shelf]
  ends = colors[Int(labels[0])].mix(colors[Int(labels[slots_per_shelf - 1])], 0.5)
  ends.mix(colors[Int(labels[slots_per_shelf / 2])], 0.5)
}

pub fn draw(
  edit pass: RenderPass,
  shelves: gpu.Buffer<Shelf>,
  house: Warehouse,
  colors: [Rgb],
  time: F64,
  pixel_size: F32,
) {
  codes = gpu.Buffer.of(goods.pack_codes(house.errands.stock))
  looks = gpu.Buffer.of(goods.looks(house, colors, time))
  pass.draw_quads(
    shelves,
    :premultiplied,
    shelf => Quad.square(shelf.center, 0.5 + shelf.lift * 0.3),
    (pixel, shelf) => shelf.color_at(pixel, codes.items(), looks.items(), pixel_size),
  )
}

fn Shelf.color_at(
  self,
  pixel: Fragment,
  codes: [u32],
  looks: [goods.Look],
  pixel_size: F32,
) -> Rgba {
  (at, size) = (pixel.position_2d() - @center, mix(parked_size, lifted_size, @lift))
  edge = box(at, vec2(size, size), 0.06)
  shadow = smoothstep(0.2, -0.1, box(at - vec2(0.05, 0.08), vec2(size, size), 0.1)) * @lift * 0.8
  frame = (@color * 0.07 + 0.02).mix(white * 0.8, @lift)

  tray_size = size * tray_share
  on_tray = place_on_tray(at, size)
  slot = Int(@first_slot) + index_on_tray(on_tray)
  slot_size = 2 * tray_size / F32(goods_across)
  good = goods.color_at(on_tray.map(fract) - 0.5, slot, codes, looks, pixel_size / slot_size)

  color = frame.mix(good, cover(box(at, vec2(tray_size, tray_size), 0), pixel_size))
  inside = cover(edge, pixel_size)
  (color * inside).with_alpha(max(inside, shadow))
}

// Each shelf tints the floor around it, so that a district glows as one.
pub fn draw_glow(edit pass: RenderPass, shelves: gpu.Buffer<Shelf>) {
  pass.draw_quads(
    shelves,
    :add,
    shelf => Quad.square(shelf.center, 3.5),
    (pixel, shelf) => shelf.color.with_alpha(smoothstep(0.5, 0, (pixel.uv - 0.5).length()) * 0.18),
  )
}

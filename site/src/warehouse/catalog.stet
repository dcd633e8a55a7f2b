// What the warehouse sells, and which product each slot of each shelf is labeled for.
import random { Rng }

// The products are listed from the usual best seller down.
pub table Product | title: Str {
  coffee          | "Coffee"
  candy           | "Candy"
  headphones      | "Headphones"
  shirts          | "Shirts"
  books           | "Books"
  games           | "Games"
  bulbs           | "Light bulbs"
  watches         | "Watches"
  plants          | "Plants"
  cameras         | "Cameras"
  glasses         | "Glasses"
  lamps           | "Lamps"
  guitars         | "Guitars"
  hammers         | "Hammers"
  tents           | "Tents"
  umbrellas       | "Umbrellas"
  telescopes      | "Telescopes"
  drums           | "Drums"
  magnets         | "Magnets"
  anchors         | "Anchors"
}

pub const product_count = 20
pub const shelf_count = 1000
pub const slots_per_shelf = 100
pub const slot_count = shelf_count * slots_per_shelf

pub type ShelfId = Int where 0 <= it < shelf_count
pub type SlotId = Int where 0 <= it < slot_count

pub fn first_slot(shelf: ShelfId) -> SlotId { shelf * slots_per_shelf }

pub fn shelf_of(slot: SlotId) -> ShelfId { slot / slots_per_shelf }

// A label for each slot. A shelf has a long run of one product between shorter runs of two others
// that sell about as well, so shelves differ in their mix but each has a warmth of its own.
pub fn draw_labels(edit rng: Rng) -> List<Product> {
  var labels = List<Product>()
  for shelf in 0..shelf_count {
    main = Product.all[shelf % product_count]
    similar = Product.all.filter(other => 1 <= (Int(other) - Int(main)).abs() <= 2)
    others = rng.sample(similar, 2)
    (first, last) = (rng.between(14, 30), rng.between(14, 30))
    labels.grow_by(first, others[0])
    labels.grow_by(slots_per_shelf - first - last, main)
    labels.grow_by(last, others[1])
  }

  labels
}

expect Product.all.size == product_count

test "every slot has a label, and every product has thousands of slots" (seed: u8) {
  var rng = random.new(seed)
  labels = draw_labels(edit rng)
  expect labels.size == 100_000
  for product in Product.all { expect labels.count(label => label == product) > 3000 }
}

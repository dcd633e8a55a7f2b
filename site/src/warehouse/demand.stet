// What the customers want, and what the warehouse has noticed them wanting.
import random { Rng }
import ./catalog { Product, product_count }
import ./ticks { Tick, ticks_per_second }

pub const craze_ticks = 75 * ticks_per_second

// After this long without a craze, word of mouth starts one.
const quiet_ticks = 210 * ticks_per_second

// The usual best seller is ordered this many times as often as the worst.
const usual_spread = 6.0

// A craze adds this much to a product's share, where the usual shares add up to 1.0.
const craze_boost = 0.4

// Popularity is an average over about this many of the latest items that were ordered.
const memory = 1400.0

// The warehouse isn't told of a craze. It only sees `popularity`, which is each product's share of
// the recently ordered items.
pub type Demand { pub readonly popularity: List<F64>, usual: List<F64>, craze_ends: List<Tick> }

pub fn Demand.new() -> Demand {
  weights =
    List.filled_by(product_count, rank => usual_spread.pow(-F64(rank) / F64(product_count - 1)))
  usual = weights.map(weight => weight / weights.sum())
  Demand { popularity: usual, usual, craze_ends: List.filled(product_count, 0) }
}

pub fn Demand.start_craze(edit self, product: Product, now: Tick) {
  @craze_ends[Int(product)] = now + craze_ticks
}

pub fn Demand.end_craze(edit self, product: Product, now: Tick) {
  @craze_ends[Int(product)] = min(@craze_ends[Int(product)], now)
}

// It picks a slow seller, since that has the farthest to come.
pub fn Demand.spread_word(edit self, edit rng: Rng, now: Tick) {
  if @craze_ends.any(end => now < end + quiet_ticks) { return }
  @start_craze(Product.all[rng.between(product_count / 2, product_count - 1)], now)
}

pub fn Demand.craze_left(self, product: Product, now: Tick) -> Int {
  max(@craze_ends[Int(product)] - now, 0)
}

// A customer chooses a product.
pub fn Demand.choose(edit self, edit rng: Rng, now: Tick) -> Product {
  weights = Product.all.map(product => {
    @usual[Int(product)] + (if @craze_left(product, now) > 0 { craze_boost } else { 0.0 })
  })

  chosen = rng.weighted(weights) else panic("every weight is positive")
  for edit share in @popularity { share *= 1.0 - 1.0 / memory }
  @popularity[chosen] += 1.0 / memory
  Product.all[chosen]
}

test "a craze makes the worst seller the most popular, and is forgotten after it ends" {
  var demand = Demand(), rng = random.new(1)
  demand.start_craze(:anchors, 0)
  for _ in 0..3000 { _ = demand.choose(edit rng, craze_ticks - 1) }
  expect demand.popularity.max() == demand.popularity[Int(Product.anchors)]

  for _ in 0..15_000 { _ = demand.choose(edit rng, craze_ticks) }
  expect demand.popularity[Int(Product.anchors)] < 0.03
  expect (demand.popularity.sum() - 1.0).abs() < 0.001
}

test "word of mouth starts a craze only after a long quiet" {
  var demand = Demand(), rng = random.new(1)
  demand.start_craze(:coffee, 0)
  demand.end_craze(:coffee, 100)
  for (now, crazes) in [(99 + quiet_ticks, 0), (100 + quiet_ticks, 1), (101 + quiet_ticks, 1)] {
    demand.spread_word(edit rng, now)
    expect Product.all.count(product => demand.craze_left(product, now) > 0) == crazes
  }
}

// The figures that the page shows about the warehouse.
import shading { Rgb }
import ./picture/palette
import ./warehouse/catalog { Product }
import ./warehouse/demand { craze_ticks }
import ./warehouse/shift { shift_ticks }
import ./warehouse/ticks { ticks_per_second }
import ./warehouse/warehouse { Warehouse }

// The rate of shipping is measured over this many seconds.
const rate_seconds = 30

// It has the number of orders that had been shipped at each of the last few seconds.
pub type Meter { shipped: Deque<Int> = Deque.of([0]) }

pub fn Meter.new() -> Meter { Meter {} }

// Call this after each tick.
pub fn Meter.observe(edit self, house: Warehouse) {
  if house.now % ticks_per_second != 0 { return }
  @shipped.push_back(house.orders.shipped_count)
  if @shipped.size > rate_seconds + 1 { @shipped.pop_front() }
}

fn Meter.orders_a_minute(self) -> Int {
  seconds = @shipped.size - 1
  (@shipped[seconds] - @shipped[0]) * 60 / max(seconds, 1)
}

// `craze_left` runs down from 1.0 over a craze, and is 0.0 otherwise.
pub data ProductReport {
  product: Product,
  percent: F64,
  craze_left: F64,
  red: Int,
  green: Int,
  blue: Int,
}

fn ProductReport.new(house: Warehouse, product: Product, color: Rgb) -> ProductReport {
  bytes = color.to_srgb() * 255
  ProductReport {
    product,
    percent: house.demand.popularity[Int(product)] * 100.0,
    craze_left: F64(house.demand.craze_left(product, house.now)) / F64(craze_ticks),
    red: bytes.r.to_int_clamped(0, 255),
    green: bytes.g.to_int_clamped(0, 255),
    blue: bytes.b.to_int_clamped(0, 255),
  }
}

pub data ShiftReport { seconds_left: Int, shipped: Int }

pub fn ShiftReport.new(house: Warehouse) -> ShiftReport {
  ShiftReport {
    seconds_left: (shift_ticks - house.now).ceil_div(ticks_per_second),
    shipped: house.orders.shipped_count,
  }
}

// The items on shelves and in orders are counted separately, so the viewer can see that they add
// up.
pub data Report {
  orders_a_minute: Int = 0,
  orders_a_visit: F64 = 0.0,
  percent_sorted: Int = 0,
  on_shelves: Int = 0,
  in_orders: Int = 0,
  painted_count: Int = 0,
  shift: ShiftReport? = none,
  products: List<ProductReport> = [],
  ride: Text? = none,
  can_zoom_in: Bool = true,
  can_zoom_out: Bool = false,
}

pub fn Report.new(house: Warehouse, meter: Meter) -> Report {
  visits = house.trips.filter(trip => trip.orders_served > 0)
  colors = palette.product_colors(house.demand.popularity)
  Report {
    orders_a_minute: meter.orders_a_minute(),
    orders_a_visit: F64(visits.sum(trip => trip.orders_served)) / F64(max(visits.size, 1)),
    percent_sorted: (house.districts.tidiness(house.parking) * 100.0).to_int_clamped(0, 100),
    on_shelves: house.errands.stock.slots.count(slot => slot is not :empty),
    in_orders: house.errands.stock.lines.count(line => line is :packed(_)),
    painted_count: house.aisles.painted_lanes().size,
    products: Product.all.map(product => ProductReport(house, product, colors[Int(product)])),
  }
}

test "the rate is that of the last half minute" {
  var house = Warehouse(1), meter = Meter(), shipped_before = 0
  for _ in 0..40 * ticks_per_second {
    house.tick()
    meter.observe(house)
    if house.now == 10 * ticks_per_second { shipped_before = house.orders.shipped_count }
  }

  expect Report(house, meter).orders_a_minute == (house.orders.shipped_count - shipped_before) * 2
}

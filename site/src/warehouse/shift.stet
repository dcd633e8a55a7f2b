// A fair trial of a plan: three minutes that go the same way whenever that plan is tried.
import ./plan { Plan }
import ./tally { Tally }
import ./ticks { ticks_per_second }
import ./warehouse { Warehouse }

pub const shift_ticks = 180 * ticks_per_second
pub const most_painted = 40

const craze_begins = 60 * ticks_per_second

// What the plain floor ships in each ten seconds. It's too much work for a build, and would stall
// the page, so it's written out here and a test keeps it true.
pub const plain_parts: List<Int> = [
  71, 212, 187, 162, 173, 198, 150, 193, 202, 181, 201, 186, 201, 181, 181, 176, 205, 193,
]

// The warehouse with a plan in place, the opening stock, and nothing yet ordered.
pub fn opening(plan: Plan) -> Warehouse { Warehouse(1, plan) }

pub data TooMuchPaint { lanes_over: Int }

// A shift that's under way, in a warehouse that began as its plan's `opening`.
pub type Shift { pub readonly plan: Plan, tally: Tally = Tally() }

// How a whole shift went. Its score is the orders that were shipped.
pub type Outcome { pub readonly plan: Plan, pub readonly score: Int, pub readonly tally: Tally }

pub fn Shift.new(take plan: Plan) -> Shift {
  lanes_over = plan.painted_count() - most_painted
  if lanes_over > 0 { fail TooMuchPaint { lanes_over } }
  Shift { plan }
}

// Runs the warehouse for a tick. Returns the outcome if that was the last.
pub fn Shift.tick(edit self, edit house: Warehouse) -> Outcome? {
  house.tick()
  if house.now == craze_begins { house.start_craze(:anchors) }
  @tally.observe(house)
  if house.now < shift_ticks { return none }
  Outcome { plan: @plan, score: house.orders.shipped_count, tally: @tally }
}

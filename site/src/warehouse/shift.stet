// A fair trial of a plan: three minutes that go the same way whenever that plan is tried.
import ./plan { Plan }
import ./tally { Tally }
import ./ticks { ticks_per_second }
import ./warehouse { Warehouse }

pub const shift_ticks = 180 * ticks_per_second
pub const most_painted = 40

const craze_begins = 60 * ticks_per_second

// What the plain floor ships in each ten seconds. It's too much work for a build, and would stall
// the page, so it's written out here and a test keeps it true.
pub const plain_parts: List<Int> = [
  71, 212, 187, 162, 173, 198, 150, 193, 202, 181, 201, 186, 201, 181, 181, 176, 205, 193,
]

// The warehouse with a plan in place, the opening stock, and nothing yet ordered.
pub fn opening(plan: Plan) -> Warehouse { Warehouse(1, plan) }

pub data TooMuchPaint { lanes_over: Int }

// A shift that's under way, in a warehouse that began as its plan's `opening`.
pub type Shift { pub readonly plan: Plan, tally: Tally = Tally() }
  claim is_within_limit(@plan)

// How a whole shift went. Its score is the orders that were shipped.
pub type Outcome { pub readonly plan: Plan, pub readonly score: Int, pub readonly tally: Tally }
  claim is_within_limit(@plan)
  // It depends on nothing but the plan.
  claim left_alone(@plan, three_minutes) is some(alone)
    and @score == alone.house.orders.shipped_count
    and identical(@tally, alone.tally)

pub fn Shift.new(take plan: Plan) -> Shift {
  claim succeeds == is_within_limit(plan)
  claim if succeeds { identical(result.plan, plan) }

  lanes_over = plan.painted_count() - most_painted
  if lanes_over > 0 { fail TooMuchPaint { lanes_over } }
  Shift { plan }
}

// Runs the warehouse for a tick. Returns the outcome if that was the last.
pub fn Shift.tick(edit self, edit house: Warehouse) -> Outcome? {
  proved require @is_undisturbed(house)
  claim match result {
    none => @is_undisturbed(house)
    some(outcome) => identical(outcome.plan, old @plan)
  }

  house.tick()
  if house.now == craze_begins { house.start_craze(:anchors) }
  @tally.observe(house)
  if house.now < shift_ticks { return none }
  Outcome { plan: @plan, score: house.orders.shipped_count, tally: @tally }
}

// ## The rules, for the proofs
// Their figures are kept apart from the code's own, so that one slip can't change both.

const three_minutes = 3 * 60 * ticks_per_second

pub spec fn is_within_limit(plan: Plan) -> Bool { plan.painted_count() <= 40 }

data Progress { house: Warehouse, tally: Tally }

// How a plan stands after this many ticks in which nothing happened but the craze for anchors.
spec fn left_alone(plan: Plan, ticks: Int) -> Progress? {
  if ticks <= 0 { at_start(plan) } else { one_tick_on(try left_alone(plan, ticks - 1)) }
}

// These two are optional because a proof reads a call that panics as none.
fn at_start(plan: Plan) -> Progress? { Progress { house: opening(plan), tally: Tally() } }

fn one_tick_on(before: Progress) -> Progress? {
  var house = before.house, tally = before.tally
  house.tick()
  if house.now == 60 * ticks_per_second { house.start_craze(:anchors) }
  tally.observe(house)
  Progress { house, tally }
}

pub spec fn is_opening(house: Warehouse, plan: Plan) -> Bool {
  house.now == 0 and at_start(plan) is some(start) and identical(house, start.house)
}

// Time isn't up, and nothing but the shift has touched its warehouse.
pub spec fn Shift.is_undisturbed(self, house: Warehouse) -> Bool {
  0 <= house.now < three_minutes
    and left_alone(@plan, house.now) is some(alone)
    and identical(house, alone.house)
    and identical(@tally, alone.tally)
}

// Just which lanes turn, where others would have done as well. Scores depend on it. The rules that
// any turning has to keep are in aisles.tests.
import ../spelling { read_plan }
import ./aisles { Aisles, lanes_of }
import ./places { lane_from }
import ./plan { Plan }
import ./sample_plans { jammed_text, with_paint }
import ./shift { outcome_of }

fn turned_in(plan: Plan) -> Set<Lane> {
  (paint, plain) = (plan.aisles.painted_lanes(), Aisles())
  Set.of(lanes_of(plan.aisles).filter(lane => not paint.has(lane) and not plain.runs(lane)))
}

test "a lane that's painted backward on a wall turns the lanes before and after it" {
  plan = with_paint([lane_from(0, 4, :south)])
  expect turned_in(plan) == Set.of([lane_from(0, 3, :south), lane_from(0, 5, :south)])
  expect outcome_of(plan).score == 3216
}

test "a whole wall that's painted backward turns two lanes at each end" {
  plan = with_paint(List.filled_by(11, k => lane_from(11 - k, 0, :west)))
  expect turned_in(plan) == Set.of([
    lane_from(0, 0, :south), lane_from(0, 1, :east), lane_from(10, 1, :east),
    lane_from(11, 1, :north),
  ])
  expect outcome_of(plan).score == 3168
}

test "paint that leaves a crossing no way in turns the lane below it" {
  plan = with_paint([lane_from(5, 5, :east), lane_from(5, 5, :north)])
  expect turned_in(plan) == Set.of([lane_from(5, 6, :north)]) and outcome_of(plan).score == 3081
}

test "paint that leaves a crossing no way out turns the lane above it" {
  plan = with_paint([lane_from(4, 5, :east), lane_from(5, 6, :north)])
  expect turned_in(plan) == Set.of([lane_from(5, 5, :north)]) and outcome_of(plan).score == 3153
}

test "an older plan keeps its ten turned lanes, where the same paint now turns three" {
  older = read_plan(jammed_text) else panic("it's sound")
  expect older.painted_count() == 6 and turned_in(older).size == 10
  expect outcome_of(older).score == 794

  afresh = Plan.of(older.blocks, with_paint(older.aisles.painted_lanes()).aisles) else never
  expect turned_in(afresh)
    == Set.of([lane_from(8, 10, :south), lane_from(8, 11, :east), lane_from(10, 10, :west)])
  expect outcome_of(afresh).score == 1235
}

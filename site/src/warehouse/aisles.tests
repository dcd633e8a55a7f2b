import random
import ./places { at, lane_from }

// ## The tests' own searches

// Every lane once, the way that it runs.
pub fn lanes_of(aisles: Aisles) -> List<Lane> {
  all_lanes().map(lane => if aisles.runs(lane) { lane } else { lane.reversed() })
}

// How many squares can be reached from the corner, or can reach it.
fn count_linked(aisles: Aisles, is_inward: Bool) -> Int {
  var seen = Set<Square>.of([0]), stack: List<Square> = [0]
  while stack.pop() is some(square) {
    for direction in Direction.all {
      other = grid.neighbor(square, direction) else continue
      step = if is_inward {
        aisles.step(other, grid.opposite(direction))
      } else {
        aisles.step(square, direction)
      }

      if step is none or seen.has(other) { continue }
      seen.add(other)
      stack.push(other)
    }
  }

  seen.size
}

fn is_all_linked(aisles: Aisles) -> Bool {
  count_linked(aisles, false) == square_count and count_linked(aisles, true) == square_count
}

// Whether these lanes lead from the corner to every crossing, and back.
fn link_all(lanes: [Lane]) -> Bool {
  [lanes.list(), lanes.map(lane => lane.reversed())].all(ways => {
    var seen = Set<Square>.of([0]), size = 0
    while size < seen.size {
      size = seen.size
      for lane in ways {
        if seen.has(lane.start) { seen.add(lane.end() else never) }
      }
    }

    seen.size == 144
  })
}

// Whether some turning of the unpainted lanes avoids a dead end. One does just if there's none
// with all of them two-way, since no lane of a grid is the only link between its ends.
fn can_be_linked(paint: [Lane]) -> Bool {
  both_ways = all_lanes().flat_map(lane => [lane, lane.reversed()])
  link_all(both_ways.filter(lane => not paint.has(lane.reversed())))
}

// How many lanes it is from one lane to the nearer end of another.
fn lanes_between(a: Lane, b: Lane) -> Int {
  [a, a.reversed()]
      .flat_map(from => {
        [b, b.reversed()].map(to => {
          (grid.column(from.start) - grid.column(to.start)).abs() / 6
            + (grid.row(from.start) - grid.row(to.start)).abs() / 3
        })
      })
      .min()
    else never
}

// ## Checking each change

type Change = paint | rub_out

// Paints or rubs out a lane, and checks all that should hold of one step. A lane that's painted may
// run off the floor.
fn change_and_check(edit aisles: Aisles, change: Change, lane: Lane) {
  before = aisles
  var paint = before.painted_lanes().filter(other => other != lane and other.reversed() != lane)
  match change {
    :paint => {
      paint.push(lane)
      is_possible = lane.end() is not none and can_be_linked(paint)
      expect aisles.paint(lane) == is_possible
      if not is_possible { paint = before.painted_lanes() }
    }
    :rub_out => {
      aisles.rub_out(lane)
      expect aisles.step_ticks(lane.square(1) else never) == 5
    }
  }

  expect Set.of(aisles.painted_lanes()) == Set.of(paint) and is_all_linked(aisles)
  expect Aisles.of(aisles.lane_arrows()) == aisles
  if aisles.painted_lanes() == before.painted_lanes() {
    expect aisles == before
  } else {
    check_turned_lanes(aisles)
  }
}

// No lane is turned unless the paint makes a dead end. Each one that's turned is within a lane of
// the paint, and couldn't turn back by itself.
fn check_turned_lanes(aisles: Aisles) {
  (paint, lanes, plain) = (aisles.painted_lanes(), lanes_of(aisles), Aisles())
  turned = lanes.filter(lane => not paint.has(lane) and not plain.runs(lane))
  turning_back = lanes.map(lane => if turned.has(lane) { lane.reversed() } else { lane })
  expect turned.is_empty() == link_all(turning_back)
  for lane in turned {
    expect paint.any(other => lanes_between(lane, other) <= 1)
    expect not link_all(lanes.map(other => if other == lane { lane.reversed() } else { other }))
  }
}

// The strokes are kept to one corner, so that they run into each other and into the walls.
type NearCorner = Int where 0 <= it <= 3

// It starts up to `reach` aisles from the top left corner, and may run off the floor.
fn random_lane(edit rng: random.Rng, reach: Int) -> Lane {
  lane_from(rng.below(reach), rng.below(reach), Direction.all[rng.below(4)])
}

// ## The plain floor

expect is_all_linked(Aisles())

test "a robot follows the arrows, and only enters a spot by its door" {
  aisles = Aisles()
  expect aisles.step(at(2, 0), :east) == at(3, 0) and aisles.step(at(2, 0), :west) is none
  expect aisles.step(at(6, 0), :west) is none
  expect aisles.step(at(1, 0), :south) == at(1, 1) and aisles.step(at(0, 1), :east) is none
  expect aisles.step(at(1, 1), :south) is none and aisles.step(at(1, 1), :east) is none
}

test "a square that can't be left, or can't be reached, is noticed" {
  for lane in [
    lane_from(1, 0, :west), lane_from(0, 0, :south), lane_from(10, 11, :east),
    lane_from(11, 11, :north),
  ] {
    var arrows = Aisles().arrows
    lane.mark(edit arrows, Arrow { direction: lane.direction })
    expect not links.is_linked(arrows)
  }
}

// ## Painting

test "paint reverses a lane and makes it quicker, and leaves the next lane alone" {
  var aisles = Aisles()
  expect aisles.paint(Lane { start: at(18, 6), direction: :west })
  expect aisles.step(at(15, 6), :west) == at(14, 6) and aisles.step(at(15, 6), :east) is none
  expect (aisles.step_ticks(at(15, 6)), aisles.step_ticks(at(9, 6))) == (3, 5)
  expect aisles.step(at(9, 6), :east) == at(10, 6)
}

test "painting into a corner turns the other lane out of it" {
  var aisles = Aisles()
  expect aisles.paint(Lane { start: at(6, 0), direction: :west })
  expect aisles.step(at(0, 0), :south) == at(0, 1) and is_all_linked(aisles)
}

test "a second stroke into that corner is refused, since it would be a dead end" {
  var aisles = Aisles()
  expect aisles.paint(Lane { start: at(6, 0), direction: :west })
  before = aisles
  expect not aisles.paint(Lane { start: at(0, 3), direction: :north })
  expect aisles == before
}

test "no painting cuts any square off" (strokes: List<(NearCorner, NearCorner, Direction)>) {
  set_time_limit(5m)
  var aisles = Aisles()
  for (x, y, direction) in strokes {
    change_and_check(edit aisles, :paint, lane_from(x, y, direction))
  }
}

test "nor does painting the whole floor, over and over" {
  set_time_limit(5m)
  var aisles = Aisles(), rng = random.new(each(0..4))
  for _ in 0..800 {
    change_and_check(edit aisles, :paint, random_lane(edit rng, 12))
  }
}

// ## Rubbing out

test "rubbing out the only painted lane gives the plain floor, whatever was turned round with it" {
  for lane in all_lanes().flat_map(lane => [lane, lane.reversed()]) {
    var aisles = Aisles()
    expect aisles.paint(lane)
    var from_other_end = copy aisles
    check_turned_lanes(aisles)
    aisles.rub_out(lane)
    from_other_end.rub_out(lane.reversed())
    expect aisles == Aisles() and from_other_end == Aisles()
  }
}

test "of two lanes painted backward round a corner, the first to be rubbed waits for the other" {
  (top, side) = (lane_from(1, 0, :west), lane_from(0, 0, :south))
  (first, second) = each((top, side), (side, top))
  var aisles = Aisles()
  expect aisles.paint(top) and aisles.paint(side)
  aisles.rub_out(first)
  expect aisles.is_turned(first) and aisles.is_turned(first.reversed())
  expect aisles.painted_lanes() == [second] and aisles.runs(first) and is_all_linked(aisles)
  aisles.rub_out(second)
  expect aisles == Aisles()
    and not aisles.is_turned(first)
    and not aisles.is_turned(first.reversed())
}

test "a lane in a row that was painted backward is like any other once it's rubbed out" {
  row = List.filled_by(11, k => lane_from(11 - k, 0, :west))
  var aisles = Aisles()
  for lane in row { expect aisles.paint(lane) }
  lane = row[each(0..11)]
  change_and_check(edit aisles, :rub_out, lane)
  var never_painted = Aisles()
  for other in row.filter(other => other != lane) { expect never_painted.paint(other) }
  expect aisles == never_painted
}

fn scribbled(edit rng: random.Rng, reach: Int, strokes: Int) -> Aisles {
  var aisles = Aisles()
  for _ in 0..strokes { _ = aisles.paint(random_lane(edit rng, reach)) }
  aisles
}

test "a scribbled floor can be rubbed back to the plain one, a lane at a time and in any order" {
  set_time_limit(5m)
  var rng = random.new(each(0..4))
  (reach, strokes) = each((3, 30), (12, 60), (12, 800))
  var aisles = scribbled(edit rng, reach, strokes)
  var lanes = aisles.painted_lanes()
  rng.shuffle(edit lanes)
  for lane in lanes { change_and_check(edit aisles, :rub_out, lane) }
  expect aisles == Aisles()
}

test "trying a lane and rubbing it out leaves far-off lanes as they were, even turned ones" {
  var rng = random.new(each(0..20))
  before = scribbled(edit rng, 3, 30)
  lane = each(lane_from(8, 8, :east), lane_from(8, 8, :west), lane_from(10, 11, :east))
  var aisles = copy before
  expect aisles.paint(lane)
  expect lanes_of(before).all(other => grid.column(other.start) > 36 or aisles.runs(other))
  aisles.rub_out(lane)
  expect aisles == before
}

// ## The arrows depend on the paint alone

// The plain floor with just the same paint, put on in a random order.
fn painted_afresh(aisles: Aisles, edit rng: random.Rng) -> Aisles {
  var afresh = Aisles(), paint = aisles.painted_lanes()
  rng.shuffle(edit paint)
  for lane in paint { expect afresh.paint(lane) }
  afresh
}

test "however paint got there, it has the same arrows, and only turns lanes that it has to" (
  steps: List<(Change, NearCorner, NearCorner, Direction)>,
  seed: u8,
) {
  set_time_limit(5m)
  var aisles = Aisles(), rng = random.new(seed)
  for (change, x, y, direction) in steps {
    lane = lane_from(x, y, direction)
    if lane.end() is not none { change_and_check(edit aisles, change, lane) }
  }

  expect painted_afresh(aisles, edit rng) == aisles
}

test "so does paint in straight lines, anywhere on the floor" {
  set_time_limit(5m)
  var aisles = Aisles(), rng = random.new(each(0..6))
  for _ in 0..25 {
    change = if rng.below(4) == 0 { Change.rub_out } else { Change.paint }
    var lane = random_lane(edit rng, 12)
    for _ in 0..rng.between(1, 11) {
      end = lane.end() else break
      change_and_check(edit aisles, change, lane)
      lane = Lane { ..lane, start: end }
    }
  }

  expect painted_afresh(aisles, edit rng) == aisles
}

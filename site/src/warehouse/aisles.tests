import random

fn at(x: Int, y: Int) -> Square { grid.square_at(x, y) else panic("off the floor") }

// How many squares can be reached from the corner, or can reach it.
fn count_linked(aisles: Aisles, is_inward: Bool) -> Int {
  var seen = Set<Square>.of([0]), stack: List<Square> = [0]
  while stack.pop() is some(square) {
    for direction in Direction.all {
      other = grid.neighbor(square, direction) else continue
      step = if is_inward {
        aisles.step(other, grid.opposite(direction))
      } else {
        aisles.step(square, direction)
      }

      if step is none or seen.has(other) { continue }
      seen.add(other)
      stack.push(other)
    }
  }

  seen.size
}

fn is_all_linked(aisles: Aisles) -> Bool {
  count_linked(aisles, false) == square_count and count_linked(aisles, true) == square_count
}

expect is_all_linked(Aisles())

test "a robot follows the arrows, and only enters a spot by its door" {
  aisles = Aisles()
  expect aisles.step(at(2, 0), :east) == at(3, 0) and aisles.step(at(2, 0), :west) is none
  expect aisles.step(at(6, 0), :west) is none
  expect aisles.step(at(1, 0), :south) == at(1, 1) and aisles.step(at(0, 1), :east) is none
  expect aisles.step(at(1, 1), :south) is none and aisles.step(at(1, 1), :east) is none
}

test "paint reverses a lane and makes it quicker, and leaves the next lane alone" {
  var aisles = Aisles()
  expect aisles.paint(Lane { start: at(18, 6), direction: :west })
  expect aisles.step(at(15, 6), :west) == at(14, 6) and aisles.step(at(15, 6), :east) is none
  expect (aisles.step_ticks(at(15, 6)), aisles.step_ticks(at(9, 6))) == (3, 5)
  expect aisles.step(at(9, 6), :east) == at(10, 6)
}

test "painting into a corner turns the other lane out of it" {
  var aisles = Aisles()
  expect aisles.paint(Lane { start: at(6, 0), direction: :west })
  expect aisles.step(at(0, 0), :south) == at(0, 1) and is_all_linked(aisles)
}

test "a second stroke into that corner is refused, since it would be a dead end" {
  var aisles = Aisles()
  expect aisles.paint(Lane { start: at(6, 0), direction: :west })
  before = aisles
  expect not aisles.paint(Lane { start: at(0, 3), direction: :north })
  expect aisles == before
}

// Paints each lane in turn. `paint` refuses a proposal that would cut a square off, so this also
// expects that it never has to.
fn paint_all(lanes: [Lane]) {
  var aisles = Aisles()
  for lane in lanes {
    before = aisles
    expect aisles.paint(lane) == (before.propose(lane) is not none)
    if aisles.arrow_along(lane) != some(Arrow { direction: lane.direction, is_painted: true }) {
      expect aisles == before and (lane.end() is none or is_hemmed_in(aisles, lane))
    }

    // No paint is undone, except by painting over it.
    for other in before.painted_lanes() {
      is_painted_over = other.start == lane.end() and other.end() == lane.start
      expect is_painted_over or aisles.arrow_along(other) == before.arrow_along(other)
    }
  }

  expect is_all_linked(aisles)
}

// Whether turning just this lane would cut a square off, and every loop through it has other paint.
fn is_hemmed_in(aisles: Aisles, lane: Lane) -> Bool {
  var turned = aisles.arrows
  var seen = Set<Square>.of([lane.start])
  var stack: List<Square> = [lane.start]
  mark(edit turned, lane, Arrow { direction: lane.direction })
  while stack.pop() is some(square) {
    for direction in Direction.all {
      next = aisles.step(square, direction) else continue
      if seen.has(next) or aisles.arrows[next]?.is_painted == true { continue }
      seen.add(next)
      stack.push(next)
    }
  }

  not links.is_linked(turned) and lane.end() is some(end) and not seen.has(end)
}

fn lane_from(x: Int, y: Int, direction: Direction) -> Lane {
  Lane { start: at(x * grid.pitch_across, y * grid.pitch_down), direction }
}

// The strokes are kept to one corner, so that they run into each other and into the walls.
type NearCorner = Int where 0 <= it <= 3

test "no painting cuts any square off" (strokes: List<(NearCorner, NearCorner, Direction)>) {
  paint_all(strokes.map(((x, y, direction)) => lane_from(x, y, direction)))
}

test "nor does painting the whole floor, over and over" {
  var rng = random.new(each(0..4))
  paint_all(
    List.filled_by(800, _ => lane_from(rng.below(12), rng.below(12), Direction.all[rng.below(4)]))
  )
}

test "a square that can't be left, or can't be reached, is noticed" {
  for lane in [
    lane_from(1, 0, :west), lane_from(0, 0, :south), lane_from(10, 11, :east),
    lane_from(11, 11, :north),
  ] {
    var arrows = Aisles().arrows
    mark(edit arrows, lane, Arrow { direction: lane.direction })
    expect not links.is_linked(arrows)
  }
}

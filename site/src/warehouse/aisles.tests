fn at(x: Int, y: Int) -> Square { grid.square_at(x, y) else panic("off the floor") }

// How many squares can be reached from the corner, or can reach it.
fn count_linked(aisles: Aisles, is_inward: Bool) -> Int {
  var seen = Set<Square>.of([0]), stack: List<Square> = [0]
  while stack.pop() is some(square) {
    for direction in Direction.all {
      other = grid.neighbor(square, direction) else continue
      step = if is_inward {
        aisles.step(other, grid.opposite(direction))
      } else {
        aisles.step(square, direction)
      }

      if step is none or seen.has(other) { continue }
      seen.add(other)
      stack.push(other)
    }
  }

  seen.size
}

fn is_all_linked(aisles: Aisles) -> Bool {
  count_linked(aisles, false) == square_count and count_linked(aisles, true) == square_count
}

expect is_all_linked(Aisles())

test "a robot follows the arrows, and only enters a spot by its door" {
  aisles = Aisles()
  expect aisles.step(at(2, 0), :east) == at(3, 0) and aisles.step(at(2, 0), :west) is none
  expect aisles.step(at(6, 0), :west) is none
  expect aisles.step(at(1, 0), :south) == at(1, 1) and aisles.step(at(0, 1), :east) is none
  expect aisles.step(at(1, 1), :south) is none and aisles.step(at(1, 1), :east) is none
}

test "paint reverses a lane and makes it quicker, and leaves the next lane alone" {
  var aisles = Aisles()
  expect aisles.paint(Lane { start: at(18, 6), direction: :west })
  expect aisles.step(at(15, 6), :west) == at(14, 6) and aisles.step(at(15, 6), :east) is none
  expect (aisles.step_ticks(at(15, 6)), aisles.step_ticks(at(9, 6))) == (3, 5)
  expect aisles.step(at(9, 6), :east) == at(10, 6)
}

test "painting into a corner turns the other lane out of it" {
  var aisles = Aisles()
  expect aisles.paint(Lane { start: at(6, 0), direction: :west })
  expect aisles.step(at(0, 0), :south) == at(0, 1) and is_all_linked(aisles)
}

test "a second stroke into that corner is refused, since it would be a dead end" {
  var aisles = Aisles()
  expect aisles.paint(Lane { start: at(6, 0), direction: :west })
  before = aisles
  expect not aisles.paint(Lane { start: at(0, 3), direction: :north })
  expect aisles == before
}

// The strokes are kept to one corner, so that they run into each other and into the walls.
type NearCorner = Int where 0 <= it <= 3

test "no painting cuts any square off" (strokes: List<(NearCorner, NearCorner, Direction)>) {
  var aisles = Aisles()
  for (x, y, direction) in strokes {
    lane = Lane { start: at(x * grid.pitch_across, y * grid.pitch_down), direction }
    if aisles.paint(lane) {
      expect aisles.arrow_along(lane) == Arrow { direction, is_painted: true }
    }
  }

  expect is_all_linked(aisles)
}

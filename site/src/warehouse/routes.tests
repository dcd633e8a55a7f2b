import ./lanes { Lane }
import ./places { at }

// The squares that a route enters. It panics at a step that isn't allowed.
fn drive(aisles: Aisles, start: Square, route: [Direction]) -> List<Square> {
  var square = start, entered = List<Square>()
  for direction in reverse route {
    square = aisles.step(square, direction) else panic("that's against the arrows")
    entered.push(square)
  }

  entered
}

test "a route is allowed at every step, and ends at its goal" (start: Square, goal: Square) {
  aisles = Aisles()
  entered = drive(aisles, start, plan(aisles, start, goal, _ => 0))
  expect (entered.last() else start) == goal
}

test "going back one square means driving round the block" {
  expect plan(Aisles(), at(3, 0), at(2, 0), _ => 0).size == 17
}

test "of two routes that are as short, a robot takes the painted one, unless it's blocked" {
  (start, goal) = (at(0, 6), at(12, 0))
  for y in [0, 6] {
    var aisles = Aisles()
    expect aisles.paint(Lane { start: at(0, y), direction: :east })
    expect drive(aisles, start, plan(aisles, start, goal, _ => 0)).has(at(3, y))
    detour = plan(aisles, start, goal, square => if square == at(3, y) { 50 } else { 0 })
    expect not drive(aisles, start, detour).has(at(3, y))
  }
}

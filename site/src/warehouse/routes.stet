// Finds a robot's quickest way across the floor, by the A* search.
import ./aisles { Aisles, painted_step_ticks }
import ./grid { Direction, Square, square_count }

// `estimate` is the ticks spent in reaching the square, plus the fewest that could remain.
data Lead { square: Square, spent: Int, estimate: Int }

fn is_more_promising(a: Lead, b: Lead) -> Bool { a.estimate < b.estimate }

// The steps from `start` to `goal`, with the first step last so that it can be popped. `delay` is
// how many ticks a robot can expect to lose on a square.
pub fn plan(
  aisles: Aisles,
  start: Square,
  goal: Square,
  delay: fn(Square) -> Int,
) -> List<Direction> {
  var least_spent = List.filled(square_count, Int.max_value())
  var arrivals = List.filled(square_count, Direction.east)
  var leads = Heap<Lead>()
  leads.push(Lead { square: start, spent: 0, estimate: 0 }, is_more_promising)
  least_spent[start] = 0
  loop {
    lead = leads.pop(is_more_promising) else panic("the aisles link every square to every other")
    if lead.square == goal { return trace_back(arrivals, start, goal) }
    if lead.spent > least_spent[lead.square] { continue }
    for direction in Direction.all {
      square = aisles.step(lead.square, direction) else continue
      if grid.is_spot(square) and square != goal { continue }
      spent = lead.spent + aisles.step_ticks(square) + delay(square)
      if spent >= least_spent[square] { continue }
      (least_spent[square], arrivals[square]) = (spent, direction)
      estimate = spent + grid.steps_between(square, goal) * painted_step_ticks
      leads.push(Lead { square, spent, estimate }, is_more_promising)
    }
  }
}

fn trace_back(arrivals: [Direction], start: Square, goal: Square) -> List<Direction> {
  var steps = List<Direction>(), square = goal
  while square != start {
    steps.push(arrivals[square])
    square = grid.neighbor(square, grid.opposite(arrivals[square])) else panic("it came from there")
  }

  steps
}

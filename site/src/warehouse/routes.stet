// Finds a robot's quickest way across the floor, by the A* search.
import ./aisles { Aisles, painted_step_ticks }
import ./grid { Direction, Square, square_count }

// `estimate` is the ticks spent in reaching the square, plus the fewest that could remain.
data Lead { square: Square, spent: Int, estimate: Int }

fn is_more_promising(a: Lead, b: Lead) -> Bool { a.estimate < b.estimate }

// Where a route leads, or none if the arrows forbid one of its steps.
pub spec fn end_of(aisles: Aisles, start: Square, route: [Direction]) -> Square? {
  direction = route.last() else return start
  end_of(aisles, try aisles.step(start, direction), route[..route.size - 1])
}

// The steps from `start` to `goal`, with the first step last so that it can be popped. `delay` is
// how many ticks a robot can expect to lose on a square.
pub fn plan(
  aisles: Aisles,
  start: Square,
  goal: Square,
  delay: fn(Square) -> Int,
) -> List<Direction> {
  claim end_of(aisles, start, result) == goal

  var least_spent = List.filled(square_count, Int.max_value())
  var arrivals: List<Direction?> = List.filled(square_count, none)
  var leads = Heap<Lead>()
  leads.push(Lead { square: start, spent: 0, estimate: 0 }, is_more_promising)
  least_spent[start] = 0
  loop {
    invariant are_allowed(aisles, arrivals)

    lead = leads.pop(is_more_promising) else panic("the aisles link every square to every other")
    if lead.square == goal { return trace_back(aisles, arrivals, start, goal) }
    if lead.spent > least_spent[lead.square] { continue }
    for direction in Direction.all {
      invariant are_allowed(aisles, arrivals)

      square = aisles.step(lead.square, direction) else continue
      if grid.is_spot(square) and square != goal { continue }
      spent = lead.spent + aisles.step_ticks(square) + delay(square)
      if spent >= least_spent[square] { continue }
      (least_spent[square], arrivals[square]) = (spent, direction)
      estimate = spent + grid.steps_between(square, goal) * painted_step_ticks
      leads.push(Lead { square, spent, estimate }, is_more_promising)
    }
  }
}

// Each square that has been reached was entered by a step that the arrows allow.
spec fn are_allowed(aisles: Aisles, arrivals: [Direction?]) -> Bool {
  arrivals.size == square_count and every square: Square {
    if arrivals[square] is some(direction) {
      grid.neighbor(square, grid.opposite(direction)) is some(from)
        and aisles.step(from, direction) == square
    }
  }
}

fn trace_back(
  aisles: Aisles,
  arrivals: [Direction?],
  start: Square,
  goal: Square,
) -> List<Direction> {
  proved require are_allowed(aisles, arrivals)
  claim end_of(aisles, start, result) == goal

  var steps = List<Direction>(), square = goal
  while square != start {
    invariant end_of(aisles, square, steps) == goal

    direction = arrivals[square] else panic("the search came this way")
    steps.push(direction)
    square = grid.neighbor(square, grid.opposite(direction)) else panic("it came from there")
  }

  steps
}

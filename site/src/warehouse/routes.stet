// Finds a robot's quickest way across the floor, by the A* search.
import ./aisles { Aisles, painted_step_ticks }
import ./grid { Direction, Square, square_count }
import ./links

part proofs/routes

// `estimate` is the ticks spent in reaching the square, plus the fewest that could remain.
data Lead { square: Square, spent: Int, estimate: Int }

fn is_more_promising(a: Lead, b: Lead) -> Bool { a.estimate < b.estimate }

// Where a route leads, or none if the arrows forbid one of its steps.
pub spec fn end_of(aisles: Aisles, start: Square, route: [Direction]) -> Square? {
  direction = route.last() else return start
  end_of(aisles, try aisles.step(start, direction), route[..route.size - 1])
}

// The steps from `start` to `goal`, with the first step last so that it can be popped. `delay` is
// how many ticks a robot can expect to lose on a square.
pub fn plan(
  aisles: Aisles,
  start: Square,
  goal: Square,
  delay: fn(Square) -> Int,
) -> List<Direction> {
  claim end_of(aisles, start, result) == goal

  arrivals = search(aisles, start, goal, delay) else never
  trace_back(aisles, arrivals, start, goal)
}

// The step by which the search entered each square that it reached.
fn search(
  aisles: Aisles,
  start: Square,
  goal: Square,
  delay: fn(Square) -> Int,
) -> List<Direction?>? {
  // It never runs out of squares to try before it reaches the goal.
  claim result is some(found) and are_allowed(aisles, found)

  var least_spent: List<Int?> = List.filled(square_count, none)
  var arrivals: List<Direction?> = List.filled(square_count, none)
  var leads = Heap<Lead>()
  leads.push(Lead { square: start, spent: 0, estimate: 0 }, is_more_promising)
  least_spent[start] = 0
  while leads.pop(is_more_promising) is some(lead) {
    invariant every square: Square { is_seen_to(aisles, goal, least_spent, leads.items(), square) }

    if lead.square == goal { return arrivals }
    if least_spent[lead.square] is some(least) and lead.spent > least { continue }
    for tried, direction in Direction.all {
      invariant are_allowed(aisles, arrivals) and least_spent[start] is not none
      invariant every square: Square {
        square == lead.square or is_seen_to(aisles, goal, least_spent, leads.items(), square)
      }

      invariant every earlier in Direction.all[..tried] {
        has_tried(aisles, goal, least_spent, lead.square, earlier)
      }

      square = aisles.step(lead.square, direction) else continue
      if grid.is_spot(square) and square != goal { continue }
      spent = lead.spent + aisles.step_ticks(square) + delay(square)
      if least_spent[square] is some(least) and spent >= least { continue }
      (least_spent[square], arrivals[square]) = (spent, direction)
      estimate = spent + grid.steps_between(square, goal) * painted_step_ticks
      leads.push(Lead { square, spent, estimate }, is_more_promising)
    }
  }

  proof goal_is_never_missed(aisles, start, goal, least_spent)
  none
}

// Each square that has been reached was entered by a step that the arrows allow.
spec fn are_allowed(aisles: Aisles, arrivals: [Direction?]) -> Bool {
  arrivals.size == square_count and every square: Square {
    if arrivals[square] is some(direction) {
      grid.neighbor(square, grid.opposite(direction)) is some(from)
        and aisles.step(from, direction) == square
    }
  }
}

fn trace_back(
  aisles: Aisles,
  arrivals: [Direction?],
  start: Square,
  goal: Square,
) -> List<Direction> {
  proved require are_allowed(aisles, arrivals)
  claim end_of(aisles, start, result) == goal

  var steps = List<Direction>(), square = goal
  while square != start {
    invariant end_of(aisles, square, steps) == goal

    direction = arrivals[square] else panic("the search came this way")
    steps.push(direction)
    square = grid.neighbor(square, grid.opposite(direction)) else panic("it came from there")
  }

  steps
}

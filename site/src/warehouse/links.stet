// Which steps the arrows on the floor allow, and whether those link every square to every other.
import ./grid { Direction, Square, square_count }

pub data Arrow { direction: Direction, is_painted: Bool = false }

// The square that a robot would reach by this step, if the step is allowed.
pub fn step(arrows: [Arrow?], from: Square, direction: Direction) -> Square? {
  require arrows.size == square_count

  to = try grid.neighbor(from, direction)
  is_allowed = if grid.is_spot(from) {
    direction == grid.way_out(from)
  } else if grid.is_spot(to) {
    grid.opposite(direction) == grid.way_out(to)
  } else {
    (arrows[from] else try arrows[to]).direction == direction
  }

  if is_allowed { to } else { none }
}

// An area has a Bool for each square, which says whether it's inside.
pub spec fn has_no_way_out(arrows: [Arrow?], area: [Bool]) -> Bool {
  arrows.size == square_count and area.size == square_count and every from: Square {
    every direction: Direction {
      if area[from] and step(arrows, from, direction) is some(to) { area[to] }
    }
  }
}

// The only area that a robot could be in and never leave is the whole floor.
pub spec fn has_no_trap(arrows: [Arrow?]) -> Bool {
  every area: List<Bool> {
    if has_no_way_out(arrows, area) {
      every square: Square { area[square] == area[0] }
    }
  }
}

// Whether every square can be reached from the corner, and can reach it.
pub fn is_linked(arrows: [Arrow?]) -> Bool {
  require arrows.size == square_count
  claim if result { has_no_trap(arrows) }

  flood(arrows, :outward).all(is_reached => is_reached)
    and flood(arrows, :inward).all(is_reached => is_reached)
}

type Flow = outward | inward

// An area that has no way out holds all that a robot can reach from inside it.
spec fn leads_to(arrows: [Arrow?], from: Square, to: Square) -> Bool {
  every area: List<Bool> {
    if has_no_way_out(arrows, area) and area[from] { area[to] }
  }
}

spec fn are_linked(arrows: [Arrow?], flow: Flow, reached: [Bool]) -> Bool {
  reached.size == square_count and every square: Square {
    if reached[square] {
      if flow == :outward { leads_to(arrows, 0, square) } else { leads_to(arrows, square, 0) }
    }
  }
}

// The squares that the corner leads to, or that lead to it.
fn flood(arrows: [Arrow?], flow: Flow) -> List<Bool> {
  require arrows.size == square_count
  claim are_linked(arrows, flow, result)

  var reached = List.filled(square_count, false), stack: List<Square> = [0]
  reached[0] = true
  while stack.pop() is some(square) {
    invariant are_linked(arrows, flow, reached) and every waiting in stack { reached[waiting] }

    for direction in Direction.all {
      other = grid.neighbor(square, direction) else continue
      is_step = match flow {
        :outward => step(arrows, square, direction) == other
        :inward => step(arrows, other, grid.opposite(direction)) == square
      }

      if reached[other] or not is_step { continue }
      reached[other] = true
      stack.push(other)
    }
  }

  reached
}

// Why the search always reaches its goal.
part of routes

// The search has reached the square that this step leads to, unless that's a spot, which is a dead
// end.
spec fn has_tried(
  aisles: Aisles,
  goal: Square,
  least_spent: [Int?],
  from: Square,
  direction: Direction,
) -> Bool {
  least_spent.size == square_count
    and if aisles.step(from, direction) is some(to) {
      least_spent[to] is not none or (grid.is_spot(to) and to != goal)
    }
}

// A square that the search has reached is still a lead, or else every step from it has been tried.
spec fn is_seen_to(
  aisles: Aisles,
  goal: Square,
  least_spent: [Int?],
  leads: [Lead],
  square: Square,
) -> Bool {
  least_spent.size == square_count
    and if least_spent[square] is some(least) {
      (any lead in leads { lead.square == square and lead.spent <= least })
        or (square != goal and every direction: Direction {
          has_tried(aisles, goal, least_spent, square, direction)
        })
    }
}

// If no leads were left, the squares that were reached would make a trap, along with their spots.
proof fn goal_is_never_missed(aisles: Aisles, start: Square, goal: Square, least_spent: [Int?]) {
  require least_spent.size == square_count and least_spent[start] is not none
  claim not every square: Square { is_seen_to(aisles, goal, least_spent, [], square) }

  spec area = range_list(0, square_count).map(square => is_inside(goal, least_spent, square))
  if every square: Square { is_seen_to(aisles, goal, least_spent, [], square) } {
    prove links.has_no_way_out(aisles.arrows, area)
  }
}

spec fn is_inside(goal: Square, least_spent: [Int?], square: Square) -> Bool {
  least_spent.size == square_count
    and (least_spent[square] is not none
      or (grid.is_spot(square)
        and square != goal
        and grid.neighbor(square, grid.way_out(square)) is some(door)
        and least_spent[door] is not none))
}

// Proposes which way the unpainted lanes should run round paint that makes a dead end.
import ./grid { Direction, Square }
import ./lanes { Arrows, Lane, plain_lanes }
import ./links { Arrow }

// Gives an arrow to every lane that has none in `paint`. Those all begin as two-way, and each in
// turn gets its way on the plain floor, unless that would cut a crossing off. Then the other way is
// sure to do (Boesch and Tindell, 1980). So this finds a floor with no dead end if there is one,
// and no lane that it turns could turn back by itself. The farthest from the paint choose first,
// which leaves the turning to those that are nearby.
pub fn fill_in(paint: Arrows) -> Arrows {
  lanes = plain_lanes()
  painted = lanes.filter(lane => lane.arrow_in(paint) is not none)
  unpainted = lanes.filter(lane => lane.arrow_in(paint) is none)
  var arrows = paint
  for plain in farthest_first(unpainted, painted) {
    lane = if has_way_round(plain.reversed(), arrows) { plain } else { plain.reversed() }
    lane.mark(edit arrows, Arrow { direction: lane.direction })
  }

  arrows
}

// Lanes that are as far keep their order, which is that of `all_lanes`.
fn farthest_first(lanes: [Lane], painted: [Lane]) -> List<Lane> {
  painted_ends = Set.of(painted.flat_map(ends_of)).keys()
  lanes
    .map(lane => (ends_of(lane).sum(end => steps_to_nearest(end, painted_ends)), lane))
    .sorted_by(((steps, _)) => -steps)
    .map(((_, lane)) => lane)
}

fn ends_of(lane: Lane) -> [Square; 2] { [lane.start, lane.reversed().start] }

fn steps_to_nearest(from: Square, squares: [Square]) -> Int {
  squares.map(square => grid.steps_between(from, square)).min()
    else panic("only paint turns a lane")
}

// Whether the other lanes lead from this one's start to its end.
fn has_way_round(closed: Lane, arrows: [Arrow?]) -> Bool {
  goal = closed.reversed().start
  var seen = Set<Square>.of([closed.start]), queue = Deque<Square>.of([closed.start])
  while queue.pop_front() is some(start) {
    for direction in Direction.all {
      lane = Lane { start, direction }
      end = lane.end() else continue
      if seen.has(end) or lane == closed or not is_open(lane, arrows) { continue }
      if end == goal { return true }
      seen.add(end)
      queue.push_back(end)
    }
  }

  false
}

// A lane that has no arrow yet is open both ways.
fn is_open(lane: Lane, arrows: [Arrow?]) -> Bool {
  arrow = lane.arrow_in(arrows) else return true
  arrow.direction == lane.direction
}

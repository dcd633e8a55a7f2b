// Proposes which way the unpainted lanes should run round paint that makes a dead end.
import ./grid { Direction, Square }
import ./lanes { Lane, plain_lanes }

// Every lane that has no paint, the way that it should run. They all begin as two-way, and each in
// turn gets its way on the plain floor, unless that would cut a crossing off. Then the other way is
// sure to do (Boesch and Tindell, 1980). So this finds a floor with no dead end if there is one,
// and no lane that it turns could turn back by itself. The farthest from the paint choose first,
// which leaves the turning to those that are nearby.
pub fn unpainted_lanes(paint: [Lane]) -> List<Lane> {
  var open = Set.of(paint), lanes = List<Lane>()
  unpainted = plain_lanes().filter(lane => not open.has(lane) and not open.has(lane.reversed()))
  for lane in unpainted {
    open.add(lane)
    open.add(lane.reversed())
  }

  for plain in farthest_first(unpainted, paint) {
    lane = if has_way_round(plain.reversed(), open) { plain } else { plain.reversed() }
    _ = open.swap_remove(lane.reversed())
    lanes.push(lane)
  }

  lanes
}

fn farthest_first(lanes: [Lane], paint: [Lane]) -> List<Lane> {
  painted_ends = Set.of(paint.flat_map(ends_of)).keys()
  lanes
    .map(lane => (ends_of(lane).sum(end => steps_to_nearest(end, painted_ends)), lane))
    .sorted_by(((steps, _)) => -steps)
    .map(((_, lane)) => lane)
}

fn ends_of(lane: Lane) -> [Square; 2] { [lane.start, lane.reversed().start] }

fn steps_to_nearest(from: Square, squares: [Square]) -> Int {
  squares.map(square => grid.steps_between(from, square)).min()
    else panic("only paint turns a lane")
}

// Whether the other open lanes lead from this one's start to its end.
fn has_way_round(closed: Lane, open: Set<Lane>) -> Bool {
  goal = closed.reversed().start
  var seen = Set<Square>.of([closed.start]), queue = Deque<Square>.of([closed.start])
  while queue.pop_front() is some(start) {
    for direction in Direction.all {
      lane = Lane { start, direction }
      end = lane.end() else continue
      if seen.has(end) or lane == closed or not open.has(lane) { continue }
      if end == goal { return true }
      seen.add(end)
      queue.push_back(end)
    }
  }

  false
}

// Proposes which way the unpainted lanes should run, once a lane's paint has been rubbed out.
import ./aisles { Aisles, Lane, find_way }
import ./grid { Square }

// Every lane that's left without paint, the way that it should run. They all begin as two-way, and
// each in turn gets the way that's wished for it, unless that would cut a crossing off. Then the
// other way is sure to do (Boesch and Tindell, 1980), so a wish only yields to the paint and to the
// wishes before it.
pub fn unpainted_after_rubbing(aisles: Aisles, rubbed: Lane) -> List<Lane> {
  paint =
    Set.of(aisles.painted_lanes().filter(lane => lane != rubbed and lane != rubbed.reversed()))
  wishes = wishes_of(aisles, rubbed, paint)
  var open = paint, lanes = List<Lane>()
  for wish in wishes {
    open.add(wish)
    open.add(wish.reversed())
  }

  for wish in wishes {
    back = wish.reversed()
    way_round = find_way(back.start, wish.start, lane => lane != back and open.has(lane))
    lane = if way_round is none { back } else { wish }
    _ = open.swap_remove(lane.reversed())
    lanes.push(lane)
  }

  lanes
}

// The rubbed lane comes first, and wishes to run as on the plain floor. Next are the lanes that
// already do, farthest first so that any which have to turn are nearby. Of those that had been
// turned round, the ones that only adjoin other paint wish to stay so, and the rest to turn back.
fn wishes_of(aisles: Aisles, rubbed: Lane, paint: Set<Lane>) -> List<Lane> {
  plain = Aisles()
  first = if plain.runs(rubbed) { rubbed } else { rubbed.reversed() }
  others = aisles.lanes()
    .filter(lane => not paint.has(lane) and lane != first and lane != first.reversed())
    .sorted_by(lane => -grid.steps_between(lane.start, first.start))
  turned = others.filter(lane => not plain.runs(lane))
  (ours, theirs) = (adjoining(turned, [rubbed]), adjoining(turned, paint.keys()))
  staying = turned.filter(lane => theirs.has(lane) and not ours.has(lane))
  [first].list()
    + others.filter(lane => plain.runs(lane))
    + staying
    + turned.filter(lane => not staying.has(lane)).map(lane => lane.reversed())
}

// The lanes that share a crossing with one of the `seeds`, or with another lane that's found.
fn adjoining(lanes: [Lane], seeds: [Lane]) -> Set<Lane> {
  var found = Set<Lane>(), waiting = seeds.list()
  while waiting.pop() is some(seed) {
    for lane in lanes {
      if found.has(lane) or not ends_of(lane).any(end => ends_of(seed).has(end)) { continue }
      found.add(lane)
      waiting.push(lane)
    }
  }

  found
}

fn ends_of(lane: Lane) -> [Square; 2] { [lane.start, lane.reversed().start] }

// Which way each aisle runs. Every stretch between two crossings is one-way, and however the viewer
// paints them, a robot can always get from any square to any other.
import ./grid { Direction, Square, square_count }
import ./lanes { Lane, all_lanes, plain_arrow, plain_lanes }
import ./links { Arrow }
import ./turning

// How many ticks it takes to step onto a square.
pub const plain_step_ticks = 5
pub const painted_step_ticks = 3

// Crossings and spots have no arrow.
pub type Aisles { pub readonly arrows: List<Arrow?> } where arrows.size == square_count
  // No square is ever cut off.
  claim links.has_no_trap(@arrows)
  claim every method { @follows_its_paint(old self) }

// The plain floor's.
pub fn Aisles.new() -> Aisles {
  arrows = List.filled_by(square_count, square => plain_arrow(square))
  if not links.is_linked(arrows) { panic("the plain floor links every square to every other") }
  Aisles { arrows }
}

// One arrow for each lane, which is all that there is to know of the aisles.
pub fn Aisles.lane_arrows(self) -> List<Arrow> {
  all_lanes().map(lane => lane.arrow_in(@arrows) else panic("every lane has an arrow"))
}

// The reverse of `lane_arrows`. Returns none unless each lane has an arrow that lies along it, and
// no square is cut off.
pub fn Aisles.of(lane_arrows: [Arrow]) -> Aisles? {
  lanes = all_lanes()
  if lane_arrows.size != lanes.size { return none }
  var arrows = List<Arrow?>.filled(square_count, none)
  for index, arrow in lane_arrows {
    lane = lanes[index]
    if arrow.direction != lane.direction and arrow.direction != grid.opposite(lane.direction) {
      return none
    }

    lane.mark(edit arrows, arrow)
  }

  if links.is_linked(arrows) { Aisles { arrows } } else { none }
}

pub fn Aisles.step(self, from: Square, direction: Direction) -> Square? {
  links.step(@arrows, from, direction)
}

pub fn Aisles.step_ticks(self, onto: Square) -> Int {
  if @arrows[onto]?.is_painted == true { painted_step_ticks } else { plain_step_ticks }
}

// Paints a lane in its direction. Returns false if no turning of unpainted lanes would avoid a dead
// end.
pub fn Aisles.paint(edit self, lane: Lane) -> Bool {
  claim if result { @has_gained_just(lane, old self) } else { identical(self, old self) }

  lane.end() is not none and @repaint(@paint_with(lane, lane.direction))
}

// Takes the paint off a lane, which may be given either way round.
pub fn Aisles.rub_out(edit self, lane: Lane) {
  claim @has_lost_just(lane, old self)
  claim if not (old self).has_paint(lane) { identical(self, old self) }

  if not @repaint(@paint_with(lane, none)) { panic("the lanes could still run as they do") }
}

pub fn Aisles.clear_paint(edit self) {
  if not @repaint(List.filled(square_count, none)) { panic("the plain floor has no dead end") }
}

// The way that each square's paint points, if it has any.
type Paint = List<Direction?> where it.size == square_count

fn Aisles.all_paint(self) -> Paint { List.filled_by(square_count, square => @paint_on(square)) }

// The paint as it would be, with one lane's changed.
fn Aisles.paint_with(self, lane: Lane, direction: Direction?) -> Paint {
  List.filled_by(square_count, square => if lane.has(square) {
    direction
  } else {
    @paint_on(square)
  })
}

// A saved plan may have other arrows than its paint calls for, and keeps them until that changes.
fn Aisles.repaint(edit self, paint: Paint) -> Bool {
  if paint == @all_paint() { return true }
  self = Aisles.for_paint(paint) else return false
  true
}

// The aisles that some paint calls for. It's none if no turning of other lanes avoids a dead end.
fn Aisles.for_paint(paint: Paint) -> Aisles? {
  if Aisles.painted_over(plain_lanes(), paint) is some(unturned) { return unturned }
  painted = all_lanes().filter_map(lane => lane.toward(try paint[try lane.square(1)]))
  Aisles.painted_over(turning.unpainted_lanes(painted), paint)
}

// These lanes with the paint on top, unless that would cut a square off.
fn Aisles.painted_over(lanes: [Lane], paint: Paint) -> Aisles? {
  var proposal = List<Arrow?>.filled(square_count, none)
  for lane in lanes {
    lane.mark(edit proposal, Arrow { direction: lane.direction })
  }

  // The proposal has no say over the paint.
  arrows = List.filled_by(square_count, square => {
    if paint[square] is some(direction) { return some(Arrow { direction, is_painted: true }) }
    proposal[square].map(arrow => Arrow { direction: arrow.direction })
  })

  if links.is_linked(arrows) { Aisles { arrows } } else { none }
}

// If the paint is as it was, so are the arrows. Otherwise they're the ones that it calls for.
pub spec fn Aisles.follows_its_paint(self, before: Aisles) -> Bool {
  if @has_same_paint(before) { identical(self, before) } else { @is_called_for() }
}

spec fn Aisles.has_same_paint(self, other: Aisles) -> Bool {
  every square: Square { @paint_on(square) == other.paint_on(square) }
}

spec fn Aisles.is_called_for(self) -> Bool {
  Aisles.for_paint(@all_paint()) is some(aisles) and identical(self, aisles)
}

// Two changes that end with the same paint end with the same arrows, wherever they began.
pub proof fn same_paint_has_same_arrows(a: Aisles, before_a: Aisles, b: Aisles, before_b: Aisles) {
  require a.follows_its_paint(before_a) and not a.has_same_paint(before_a)
  require b.follows_its_paint(before_b) and not b.has_same_paint(before_b)
  claim if a.has_same_paint(b) { a.arrows == b.arrows }
}

// The lane is painted its way, and every other square has the paint that it had, pointing the same
// way.
pub spec fn Aisles.has_gained_just(self, lane: Lane, before: Aisles) -> Bool {
  every square: Square {
    @paint_on(square)
      == if lane.has(square) { some(lane.direction) } else { before.paint_on(square) }
  }
}

// The lane has no paint, and every other square has the paint that it had, pointing the same way.
pub spec fn Aisles.has_lost_just(self, lane: Lane, before: Aisles) -> Bool {
  every square: Square {
    @paint_on(square) == if lane.has(square) { none } else { before.paint_on(square) }
  }
}

// All the paint that there is was there before, pointing the same way.
pub spec fn Aisles.has_no_new_paint(self, before: Aisles) -> Bool {
  every square: Square {
    @paint_on(square) is none or @paint_on(square) == before.paint_on(square)
  }
}

// The way that the paint on a square points, if it has any.
pub fn Aisles.paint_on(self, square: Square) -> Direction? {
  if @arrows[square] is some(arrow) and arrow.is_painted { arrow.direction } else { none }
}

// Whether a lane is painted, either way round.
pub fn Aisles.has_paint(self, lane: Lane) -> Bool {
  claim result == any square: Square { lane.has(square) and @paint_on(square) is not none }

  for square in 0..square_count {
    if lane.has(square) and @paint_on(square) is not none { return true }
  }

  false
}

pub fn Aisles.runs(self, lane: Lane) -> Bool { @arrow_along(lane) is not none }

// Whether a lane, which may be given either way round, runs against its way on the plain floor.
pub fn Aisles.is_turned(self, lane: Lane) -> Bool { @runs(lane) != plain_lanes().has(lane) }

pub fn Aisles.painted_lanes(self) -> List<Lane> {
  var lanes = List<Lane>()
  for start in 0..square_count {
    if not grid.is_crossing(start) { continue }
    for direction in Direction.all {
      lane = Lane { start, direction }
      if @arrow_along(lane)?.is_painted == true { lanes.push(lane) }
    }
  }

  lanes
}

// The lane's arrow, if traffic runs in the lane's direction.
fn Aisles.arrow_along(self, lane: Lane) -> Arrow? { @arrows[try @step(lane.start, lane.direction)] }

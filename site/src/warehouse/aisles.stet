// Which way each aisle runs. Every stretch between two crossings is one-way, and however the viewer
// paints them, a robot can always get from any square to any other.
import ./grid { Direction, Square, square_count }
import ./lanes { Arrows, Lane, all_lanes, plain_arrows, plain_lanes }
import ./links { Arrow }
import ./turning

part proofs/aisles

// How many ticks it takes to step onto a square.
pub const plain_step_ticks = 5
pub const painted_step_ticks = 3

pub type Aisles { pub readonly arrows: Arrows }
  // No square is ever cut off.
  claim links.has_no_trap(@arrows)
  claim every method { @follows_its_paint(old self) }

// The plain floor's aisles.
pub fn Aisles.new() -> Aisles {
  Aisles.if_linked(plain_arrows()) else panic("the plain floor has no dead end")
}

fn Aisles.if_linked(take arrows: Arrows) -> Aisles? {
  if links.is_linked(arrows) { Aisles { arrows } } else { none }
}

// ## Reading the floor

pub fn Aisles.step(self, from: Square, direction: Direction) -> Square? {
  links.step(@arrows, from, direction)
}

pub fn Aisles.step_ticks(self, onto: Square) -> Int {
  if @arrows[onto]?.is_painted == true { painted_step_ticks } else { plain_step_ticks }
}

pub fn Aisles.runs(self, lane: Lane) -> Bool { @arrow_along(lane) is not none }

// The lane's arrow, if traffic runs in the lane's direction.
fn Aisles.arrow_along(self, lane: Lane) -> Arrow? { @arrows[try @step(lane.start, lane.direction)] }

// Whether a lane, which may be given either way round, runs against its way on the plain floor.
pub fn Aisles.is_turned(self, lane: Lane) -> Bool { @runs(lane) != plain_lanes().has(lane) }

// The way that the paint on a square points, if it has any.
pub fn Aisles.paint_on(self, square: Square) -> Direction? {
  if @arrows[square] is some(arrow) and arrow.is_painted { arrow.direction } else { none }
}

// Whether a lane is painted, either way round.
pub fn Aisles.has_paint(self, lane: Lane) -> Bool {
  claim result == any square: Square { lane.has(square) and @paint_on(square) is not none }

  for square in 0..square_count {
    if lane.has(square) and @paint_on(square) is not none { return true }
  }

  false
}

pub fn Aisles.painted_lanes(self) -> List<Lane> {
  var lanes = List<Lane>()
  for start in 0..square_count {
    if not grid.is_crossing(start) { continue }
    for direction in Direction.all {
      lane = Lane { start, direction }
      if @arrow_along(lane)?.is_painted == true { lanes.push(lane) }
    }
  }

  lanes
}

// ## Changing the paint
// Each change takes the painted arrows, edits them, and works out all the rest afresh.

// Paints a lane in its direction. Returns false if no turning of unpainted lanes would avoid a dead
// end.
pub fn Aisles.paint(edit self, lane: Lane) -> Bool {
  claim if result { @has_gained_just(lane, old self) } else { identical(self, old self) }

  arrow = Arrow { direction: lane.direction, is_painted: true }
  lane.end() is not none and @repaint(@painted_arrows_with(lane, arrow))
}

// Takes the paint off a lane, which may be given either way round.
pub fn Aisles.rub_out(edit self, lane: Lane) {
  claim @has_lost_just(lane, old self)
  claim if not (old self).has_paint(lane) { identical(self, old self) }

  if not @repaint(@painted_arrows_with(lane, none)) {
    panic("the lanes could still run as they do")
  }
}

pub fn Aisles.clear_paint(edit self) {
  if not @repaint(List.filled(square_count, none)) { panic("the plain floor has no dead end") }
}

fn Aisles.painted_arrows(self) -> Arrows {
  List.filled_by(square_count, square => @painted_arrow(square))
}

// The painted arrows as they would be, with one lane's changed.
fn Aisles.painted_arrows_with(self, lane: Lane, arrow: Arrow?) -> Arrows {
  List.filled_by(square_count, square => if lane.has(square) {
    arrow
  } else {
    @painted_arrow(square)
  })
}

fn Aisles.painted_arrow(self, square: Square) -> Arrow? {
  if @paint_on(square) is none { none } else { @arrows[square] }
}

// A saved plan may have other arrows than its paint calls for, and keeps them until that changes.
fn Aisles.repaint(edit self, paint: Arrows) -> Bool {
  proved require is_all_painted(paint)

  if paint == @painted_arrows() { return true }
  self = Aisles.for_paint(paint) else return false
  true
}

// The aisles that some paint calls for. It's none if no turning of other lanes avoids a dead end.
fn Aisles.for_paint(paint: Arrows) -> Aisles? {
  if Aisles.if_linked(painted_over(plain_arrows(), paint)) is some(unturned) { return unturned }
  Aisles.if_linked(painted_over(turning.fill_in(paint), paint))
}

// A proposal has no say over the paint, so nothing has to be proved of whatever made it.
fn painted_over(proposal: Arrows, paint: Arrows) -> Arrows {
  List.filled_by(square_count, square => {
    if paint[square] is some(arrow) { return some(arrow) }
    proposal[square].map(arrow => Arrow { direction: arrow.direction })
  })
}

// ## The saved form
// It has one arrow for each of `all_lanes`, in that order. spelling.stet makes a letter of each.

pub fn Aisles.lane_arrows(self) -> List<Arrow> {
  all_lanes().map(lane => lane.arrow_in(@arrows) else panic("every lane has an arrow"))
}

// The reverse of `lane_arrows`. Returns none unless each lane has an arrow that lies along it, and
// no square is cut off.
pub fn Aisles.of(lane_arrows: [Arrow]) -> Aisles? {
  lanes = all_lanes()
  if lane_arrows.size != lanes.size { return none }
  var arrows = List<Arrow?>.filled(square_count, none)
  for index, arrow in lane_arrows {
    lane = lanes[index]
    if arrow.direction != lane.direction and arrow.direction != grid.opposite(lane.direction) {
      return none
    }

    lane.mark(edit arrows, arrow)
  }

  Aisles.if_linked(arrows)
}

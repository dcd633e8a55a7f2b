// The lanes that the aisles are made of, and the way that each runs on the plain floor.
import ./grid { Direction, Square, square_count }
import ./links { Arrow }

// The stretch of aisle that leaves a crossing in one direction, as far as the next crossing.
pub data Lane { start: Square, direction: Direction }

pub fn Lane.length(self) -> Int {
  if @direction.dx == 0 { grid.pitch_down } else { grid.pitch_across }
}

// None if the lane would leave the floor.
pub fn Lane.end(self) -> Square? { @square(@length()) }

pub fn Lane.square(self, steps: Int) -> Square? {
  grid.square_at(
    grid.column(@start) + @direction.dx * steps,
    grid.row(@start) + @direction.dy * steps,
  )
}

// The same stretch of aisle, the other way.
pub fn Lane.reversed(self) -> Lane {
  Lane {
    start: @end() else panic("only a lane that's on the floor is reversed"),
    direction: grid.opposite(@direction),
  }
}

// The same stretch of aisle, in one of the two directions that it lies along.
fn Lane.toward(self, direction: Direction) -> Lane {
  if direction == @direction { self } else { @reversed() }
}

// Whether a square is between the lane's two crossings.
pub fn Lane.has(self, square: Square) -> Bool {
  (across, down) = (grid.column(square) - grid.column(@start), grid.row(square) - grid.row(@start))
  match @direction {
    :east => down == 0 and 0 < across < grid.pitch_across
    :south => across == 0 and 0 < down < grid.pitch_down
    :west => down == 0 and 0 < -across < grid.pitch_across
    :north => across == 0 and 0 < -down < grid.pitch_down
  }
}

// Every lane once, as if it ran east or south, in the order of the crossings that they leave.
//
// Don't change this order. Saved plans list their lanes in it, so they'd be misread. It also
// settles ties in turning.stet, so the same paint would get other arrows, and another score.
pub fn all_lanes() -> List<Lane> {
  List<Square>
    .filled_by(square_count, square => square)
    .filter(square => grid.is_crossing(square))
    .flat_map(start => [Lane { start, direction: :east }, Lane { start, direction: :south }])
    .filter(lane => lane.end() is not none)
}

// ## A lane's arrows

// Each square's arrow. Crossings and spots have none.
pub type Arrows = List<Arrow?> where it.size == square_count

// All of a lane's squares have the same arrow, which may point either way along it.
pub fn Lane.arrow_in(self, arrows: [Arrow?]) -> Arrow? { arrows[try @square(1)] }

pub fn Lane.mark(self, edit arrows: [Arrow?], arrow: Arrow) {
  for steps in 1..@length() {
    square = @square(steps) else panic("a lane that has an end is on the floor")
    arrows[square] = arrow
  }
}

// ## The plain floor

pub fn plain_arrows() -> Arrows { List.filled_by(square_count, square => plain_arrow(square)) }

// The aisles alternate, like the streets of Manhattan, and the outermost ones run clockwise.
fn plain_arrow(square: Square) -> Arrow? {
  (x, y) = (grid.column(square), grid.row(square))
  if grid.is_spot(square) or grid.is_crossing(square) { return none }
  if y % grid.pitch_down == 0 {
    return Arrow { direction: if y / grid.pitch_down % 2 == 0 { :east } else { :west } }
  }

  Arrow { direction: if x / grid.pitch_across % 2 == 0 { :north } else { :south } }
}

// Every lane once, the way that it runs on the plain floor.
pub fn plain_lanes() -> List<Lane> {
  all_lanes().filter_map(lane => lane.toward((try plain_arrow(try lane.square(1))).direction))
}

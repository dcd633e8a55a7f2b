// The plan of the floor. Blocks of shelves are five squares wide and two deep, with an aisle on
// every side, so each parking spot has a door onto the aisle above or below it.

pub const block_width = 5
pub const block_depth = 2
pub const blocks_across = 11
pub const blocks_down = 11
pub const block_count = blocks_across * blocks_down

// How far it is from one aisle to the next.
pub const pitch_across = block_width + 1
pub const pitch_down = block_depth + 1

pub const width = blocks_across * pitch_across + 1
pub const height = blocks_down * pitch_down + 1
pub const square_count = width * height

// Squares and blocks are both numbered in rows from the top left.
pub type Square = Int where 0 <= it < square_count
pub type Block = Int where 0 <= it < block_count

pub table Direction | dx: Int | dy: Int {
  east              | 1       | 0
  south             | 0       | 1
  west              | -1      | 0
  north             | 0       | -1
}

pub table opposite(direction: Direction) -> Direction {
  :east  => :west
  :south => :north
  :west  => :east
  :north => :south
}

pub fn square_at(x: Int, y: Int) -> Square? {
  if 0 <= x < width and 0 <= y < height { y * width + x } else { none }
}

pub fn column(square: Square) -> Int { square % width }

pub fn row(square: Square) -> Int { square / width }

pub fn neighbor(square: Square, direction: Direction) -> Square? {
  square_at(column(square) + direction.dx, row(square) + direction.dy)
}

// The fewest steps from one square to another, if nothing were in the way.
pub fn steps_between(a: Square, b: Square) -> Int {
  (column(a) - column(b)).abs() + (row(a) - row(b)).abs()
}

pub fn is_crossing(square: Square) -> Bool {
  column(square) % pitch_across == 0 and row(square) % pitch_down == 0
}

pub fn is_spot(square: Square) -> Bool {
  column(square) % pitch_across != 0 and row(square) % pitch_down != 0
}

pub fn all_spots() -> List<Square> {
  List<Square>.filled_by(square_count, square => square).filter(square => is_spot(square))
}

// The only way out of a spot.
pub fn way_out(spot: Square) -> Direction {
  if row(spot) % pitch_down == 1 { :north } else { :south }
}

// An aisle counts as part of the block to its right or below it, if there is one.
pub fn block_of(square: Square) -> Block {
  min(row(square) / pitch_down, blocks_down - 1) * blocks_across
    + min(column(square) / pitch_across, blocks_across - 1)
}

// The crossing at a block's top left corner.
pub fn corner_of(block: Block) -> Square {
  block / blocks_across * pitch_down * width + block % blocks_across * pitch_across
}

pub fn spots_in(block: Block) -> List<Square> {
  first = corner_of(block) + width + 1
  List.filled_by(block_width * block_depth, k => first + k / block_width * width + k % block_width)
}

expect spots_in(13) == all_spots().filter(spot => block_of(spot) == 13)

test "no step leads off one edge and onto the other" {
  expect neighbor(width - 1, :east) is none and neighbor(width, :west) is none
  expect neighbor(3, :north) is none and neighbor(square_count - 1, :south) is none
}

test "every spot opens onto an aisle, and is in the block that surrounds it" {
  for square in 0..square_count {
    if not is_spot(square) { continue }
    expect neighbor(square, way_out(square)) is some(door) and not is_spot(door)
    corner = corner_of(block_of(square))
    expect 1 <= column(square) - column(corner) <= block_width
    expect 1 <= row(square) - row(corner) <= block_depth
  }
}

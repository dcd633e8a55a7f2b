// Places on the floor, for tests to share. They have their own figures for its geometry, so that
// they don't share a slip with the code.
import ./grid { Direction, Square }
import ./lanes { Lane }

// A crossing is (column, row), counting aisles from (0, 0) at the top left to (11, 11).
pub type AisleNumber = Int where 0 <= it <= 11

// The square in this column and row of squares.
pub fn at(x: Int, y: Int) -> Square { grid.square_at(x, y) else panic("off the floor") }

pub fn crossing_at(column: Int, row: Int) -> Square { at(column * 6, row * 3) }

pub fn lane_from(column: Int, row: Int, direction: Direction) -> Lane {
  Lane { start: crossing_at(column, row), direction }
}

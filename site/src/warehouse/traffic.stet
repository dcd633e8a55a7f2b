// Which squares the robots occupy. A robot that's moving holds both the square that it's leaving
// and the one that it's entering, so no two can touch even in the middle of a step.
import ./grid { Direction, Square, square_count }

pub const robot_count = 110

pub type RobotId = Int where 0 <= it < robot_count

pub const all_robots: List<RobotId> = List.filled_by(robot_count, robot => robot)

// The two are the same while a robot stands still.
pub data Position { from: Square, to: Square }

pub fn Position.covers(self, square: Square) -> Bool { @from == square or @to == square }

pub fn Position.is_moving(self) -> Bool { @from != @to }

pub type Traffic { pub readonly positions: List<Position>, holders: List<RobotId?> }
  where positions.size == robot_count and holders.size == square_count
  // A robot holds the squares that it covers, and no others.
  claim every robot, position in @positions {
    @holders[position.from] == robot and @holders[position.to] == robot
  }
  claim every square, holder in @holders {
    if holder is some(robot) { @positions[robot].covers(square) }
  }

// Returns none if two robots would begin on the same square.
pub fn Traffic.new(starts: [Square]) -> Traffic? {
  require starts.size == robot_count

  var holders: List<RobotId?> = List.filled(square_count, none)
  for robot, square in starts {
    if holders[square] is not none { return none }
    holders[square] = robot
  }

  Traffic { positions: starts.map(square => Position { from: square, to: square }), holders }
}

pub fn Traffic.robot_on(self, square: Square) -> RobotId? {
  claim every robot, position in @positions { (result == robot) == position.covers(square) }

  @holders[square]
}

// Starts a robot toward the next square. It's refused only if that's off the floor or is taken.
pub fn Traffic.start_step(edit self, robot: RobotId, direction: Direction) -> Bool {
  require not @positions[robot].is_moving()
  spec before = old @positions
  spec ahead = grid.neighbor(before[robot].from, direction)
  claim result
    == (ahead is some(square) and every position in before { not position.covers(square) })
  claim if result and ahead is some(square) {
    @positions == before.with_item_at(robot, Position { from: before[robot].from, to: square })
  }

  claim if not result { identical(self, old self) }

  next = grid.neighbor(@positions[robot].from, direction) else return false
  if @holders[next] is not none { return false }
  @holders[next] = robot
  @positions[robot].to = next
  true
}

// Brings a robot to rest on the square that it was entering, and frees the one behind it.
pub fn Traffic.finish_step(edit self, robot: RobotId) {
  spec reached = old @positions[robot].to
  claim @positions == (old @positions).with_item_at(robot, Position { from: reached, to: reached })

  Position { from, to } = copy @positions[robot]
  if from == to { return }
  @holders[from] = none
  @positions[robot].from = to
}

pub proof fn robots_never_share_a_square(traffic: Traffic, a: RobotId, b: RobotId, square: Square) {
  claim if traffic.positions[a].covers(square) and traffic.positions[b].covers(square) { a == b }
}

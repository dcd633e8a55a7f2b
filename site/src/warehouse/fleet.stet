// Drives each robot toward a goal, a square at a time. Traffic has the last word on every step.
import ./aisles { Aisles }
import ./grid { Direction, Square }
import ./routes
import ./ticks { Tick }
import ./traffic { RobotId, all_robots, Traffic, robot_count }

// A robot that's been held up for this many ticks takes any other way that's free. That undoes a
// ring of robots who are each waiting for the next.
const patience = 10

// The ticks that a route expects to lose on a square that has a robot on it, or that's a dock.
const moving_robot_delay = 2
const standing_robot_delay = 8
const dock_delay = 25

// `route` has the next step last. While the robot stands, `step_ends` is when it stopped.
pub data Driver {
  goal: Square,
  route: List<Direction> = [],
  heading: Direction = :north,
  last_heading: Direction = :north,
  step_began: Tick = 0,
  step_ends: Tick = 0,
  ticks_blocked: Int = 0,
}

pub type Fleet { pub readonly traffic: Traffic, pub readonly drivers: List<Driver> }
  where drivers.size == robot_count

// Every step that the robots have planned is one that these arrows allow.
pub spec fn Fleet.has_routes_along(self, aisles: Aisles) -> Bool {
  every robot: RobotId {
    routes.end_of(aisles, @square_of(robot), @drivers[robot].route) is not none
  }
}

// Each robot is still on the square that it had reached, or is taking one step from there that
// these arrows allow.
pub spec fn Fleet.has_obeyed(self, aisles: Aisles, since: Fleet) -> Bool {
  every robot: RobotId {
    (from, to) = (since.square_of(robot), @square_of(robot))
    to == from
      or (@traffic.positions[robot].from == from
        and any direction: Direction { aisles.step(from, direction) == to })
  }
}

pub fn Fleet.new(starts: [Square]) -> Fleet {
  claim every driver in result.drivers { driver.route.is_empty() }

  Fleet {
    traffic: Traffic.new(starts) else panic("each robot needs a square of its own"),
    drivers: starts.map(square => Driver { goal: square }),
  }
}

// The square that a robot is on, or is stepping onto.
pub fn Fleet.square_of(self, robot: RobotId) -> Square { @traffic.positions[robot].to }

pub fn Fleet.is_standing_at(self, robot: RobotId, square: Square) -> Bool {
  @traffic.positions[robot] == traffic.Position { from: square, to: square }
}

// Call this first in each tick, so that the squares which it frees can be taken at once.
pub fn Fleet.finish_steps(edit self, now: Tick) {
  claim every robot: RobotId { @square_of(robot) == (old self).square_of(robot) }
  claim @drivers == old @drivers

  for robot, driver in @drivers {
    if driver.step_ends <= now { @traffic.finish_step(robot) }
  }
}

// The robots that are standing still. Those that have waited longest come first, so that one can
// pull out into a busy aisle.
pub fn Fleet.standing(self) -> List<RobotId> {
  all_robots
    .filter(robot => not @traffic.positions[robot].is_moving())
    .sorted_by(robot => -@drivers[robot].ticks_blocked)
}

// Call this when the arrows have changed.
pub fn Fleet.forget_routes(edit self) {
  claim every driver in @drivers { driver.route.is_empty() }
  claim @traffic == old @traffic

  for edit driver in @drivers { driver.route.clear() }
}

// Starts a standing robot on its next step toward a goal that it hasn't reached, if the way is
// clear.
pub fn Fleet.drive(
  edit self,
  robot: RobotId,
  goal: Square,
  aisles: Aisles,
  docks: [Square],
  now: Tick,
) {
  proved require @has_routes_along(aisles)
  claim @has_routes_along(aisles) and @has_obeyed(aisles, old self)

  here = @square_of(robot)
  if @drivers[robot].goal != goal or @drivers[robot].route.is_empty() {
    @drivers[robot].route = routes.plan(aisles, here, goal, square => @delay_on(square, docks))
    @drivers[robot].goal = goal
  }

  next = @drivers[robot].route.last() else panic("the robot is already there")
  if @try_step(robot, next, aisles, now) {
    @drivers[robot].route.pop()
    return
  }

  @drivers[robot].ticks_blocked += 1
  if @drivers[robot].ticks_blocked >= patience { @take_detour(robot, aisles, now) }
}

fn Fleet.delay_on(self, square: Square, docks: [Square]) -> Int {
  if docks.has(square) { return dock_delay }
  robot = @traffic.robot_on(square) else return 0
  if @traffic.positions[robot].is_moving() { moving_robot_delay } else { standing_robot_delay }
}

fn Fleet.take_detour(edit self, robot: RobotId, aisles: Aisles, now: Tick) {
  proved require @has_routes_along(aisles)
  claim @has_routes_along(aisles) and @has_obeyed(aisles, old self)

  for direction in Direction.all {
    square = aisles.step(@square_of(robot), direction) else continue
    if not grid.is_spot(square) and @try_step(robot, direction, aisles, now) {
      @drivers[robot].route.clear()
      return
    }
  }
}

fn Fleet.try_step(
  edit self,
  robot: RobotId,
  direction: Direction,
  aisles: Aisles,
  now: Tick,
) -> Bool {
  proved require aisles.step(@square_of(robot), direction) is not none

  if not @traffic.start_step(robot, direction) { return false }
  ticks = aisles.step_ticks(@square_of(robot))
  edit driver = @drivers[robot]
  driver.last_heading = driver.heading
  driver.heading = direction
  (driver.step_began, driver.step_ends, driver.ticks_blocked) = (now, now + ticks, 0)
  true
}

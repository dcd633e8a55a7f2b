// Where things are between ticks. A `time` is in ticks, and may have a fraction.
import shading { Vec2, saturate, vec2 }
import ../warehouse/catalog { ShelfId }
import ../warehouse/grid { Direction }
import ../warehouse/traffic { RobotId }
import ../warehouse/warehouse { Warehouse, lift_ticks }
import ./shapes { center_of }

pub fn toward(direction: Direction) -> Vec2 { vec2(F32(direction.dx), F32(direction.dy)) }

// From 0.0 at one tick to 1.0 at a later one.
pub fn progress(time: F64, from: Int, to: Int) -> F32 {
  saturate(F32((time - F64(from)) / F64(max(to - from, 1))))
}

// A robot is always drawn within the two squares that it holds.
pub fn robot_center(house: Warehouse, robot: RobotId, time: F64) -> Vec2 {
  (position, driver) = (house.fleet.traffic.positions[robot], house.fleet.drivers[robot])
  center_of(position.from)
    .mix(center_of(position.to), progress(time, driver.step_began, driver.step_ends))
}

pub fn shelf_center(house: Warehouse, shelf: ShelfId, time: F64) -> Vec2 {
  if house.errands.handlers[shelf] is some(robot)
      and house.errands.of_robot[robot].load() == shelf {
    return robot_center(house, robot, time)
  }

  center_of(house.parking.homes[shelf] else panic("a shelf that isn't carried is parked"))
}

// From 0.0 for a shelf on the floor to 1.0 for one that's carried.
pub fn shelf_lift(house: Warehouse, shelf: ShelfId, time: F64) -> F32 {
  robot = house.errands.handlers[shelf] else return 0
  if house.errands.of_robot[robot].load() is none { return 0 }

  // It rises while the robot waits in one spot, and settles as the robot drives into the next.
  (position, driver) = (house.fleet.traffic.positions[robot], house.fleet.drivers[robot])
  if not grid.is_spot(position.to) { return 1 }
  if house.errands.of_robot[robot] is :put_away(_) {
    return 1 - progress(time, driver.step_began, driver.step_ends)
  }

  progress(time, house.trips[robot].busy_until - lift_ticks, house.trips[robot].busy_until)
}

// Runs a warehouse and checks it from outside, as an inspector would. These are the things that
// the proved types can't say, since they tie one type to another.
import ./desks
import ./errands { Errand }
import ./grid
import ./stock { Line, LineId, item_count }
import ./ticks { ticks_per_second }
import ./traffic { RobotId, all_robots }
import ./warehouse { Warehouse }

pub fn run_for(edit house: Warehouse, seconds: Int) {
  for _ in 0..seconds * ticks_per_second { house.tick() }
}

// What the inspector noted just before a tick.
data Before {
  positions: List<traffic.Position>,
  errands: List<Errand>,
  homes: List<grid.Square?>,
  lines: List<Line>,
}

fn Before.new(house: Warehouse) -> Before {
  Before {
    positions: house.fleet.traffic.positions,
    errands: house.errands.of_robot,
    homes: house.parking.homes,
    lines: house.errands.stock.lines,
  }
}

pub fn run_audited(edit house: Warehouse, seconds: Int) {
  for _ in 0..seconds * ticks_per_second { tick_audited(edit house) }
  check_items(house)
}

pub fn tick_audited(edit house: Warehouse) {
  before = Before(house)
  house.tick()
  check_desks(house)
  for robot in all_robots { check_robot(house, before, robot) }
  for line, state in house.errands.stock.lines {
    if state != before.lines[line] { check_line(house, before, line) }
  }
}

fn check_robot(house: Warehouse, before: Before, robot: RobotId) {
  position = house.fleet.traffic.positions[robot]
  if position.is_moving() and position != before.positions[robot] { check_step(house, position) }
  (was, errand) = (before.errands[robot], house.errands.of_robot[robot])

  // A robot that was resting under the shelf is sent for it, and lifts it, in the same tick.
  if was is :rest and errand.shelf() is some(shelf) {
    check_needed(house, shelf, house.desks[house.trips[robot].desk])
  }

  match (was, errand) {
    (:rest | :fetch(_), :deliver(shelf)) =>
      expect before.homes[shelf] == position.from == position.to
    (:put_away(shelf), :rest) => expect house.parking.homes[shelf] == position.from == position.to
    (:deliver(shelf), :put_away(_)) => _ = desk_beside(house, shelf)
    else => {}
  }
}

// Goods only leave a shelf, or come back to one, while it's at a desk.
fn check_line(house: Warehouse, before: Before, line: LineId) {
  match (before.lines[line], house.errands.stock.lines[line]) {
    (:blank, :wanted(_)) | (:blank | :wanted(_), :promised(_)) => {}
    (:promised(slot), :packed(_)) =>
      expect desk_beside(house, slot / 100).open_orders().has(line / 4)
    (:packed(item), :blank) => {
      slot = house.events
          .filter_map(event => if event.what is :restocked(slot) { slot } else { none })
          .first_where(slot => house.errands.stock.slots[slot] == :stocked(item))
        else panic("an item that's put back is shown flying to its slot")
      _ = desk_beside(house, slot / 100)
    }
    else => panic("a line goes through its states in turn")
  }
}

// Checks that a shelf is standing at its desk's dock, on a robot's back, and returns that desk.
fn desk_beside(house: Warehouse, shelf: Int) -> desks.Desk {
  robot = house.errands.of_robot.find_where(errand => errand.load() == shelf)
    else panic("no robot is carrying the shelf")
  (trip, position) = (house.trips[robot], house.fleet.traffic.positions[robot])
  expect position.from == position.to == house.desks[trip.desk].dock(trip.side)
  house.desks[trip.desk]
}

fn check_desks(house: Warehouse) {
  for desk in house.desks {
    expect house.desks.count(other => other.block == desk.block) == 1
    for spot in grid.spots_in(desk.block) {
      expect house.parking.tenants[spot] is none and house.fleet.traffic.robot_on(spot) is none
    }
  }
}

fn check_step(house: Warehouse, position: traffic.Position) {
  expect grid.Direction.all.any(
    direction => house.aisles.step(position.from, direction) == position.to
  )

  // This reads the arrows on the floor for itself, at both ends of a step along an aisle.
  if not grid.is_spot(position.from) and not grid.is_spot(position.to) {
    arrows = [position.from, position.to].filter_map(square => house.aisles.arrows[square])
    expect not arrows.is_empty()
      and arrows.all(arrow => grid.neighbor(position.from, arrow.direction) == position.to)
  }

  expect not grid.is_spot(position.to)
    or house.desks.all(desk => desk.block != grid.block_of(position.to))
}

// The shelf has something for an order that's in one of that very desk's cubbyholes.
fn check_needed(house: Warehouse, shelf: Int, desk: desks.Desk) {
  expect desk.open_orders().any(order => {
    house.errands.stock.lines_of(order).any(line => line is :promised(slot) and slot / 100 == shelf)
  })
}

fn check_items(house: Warehouse) {
  var seen = List.filled(item_count, 0)
  for slot in house.errands.stock.slots {
    if slot.item() is some(item) { seen[item] += 1 }
  }

  for line in house.errands.stock.lines {
    if line is :packed(item) { seen[item] += 1 }
  }

  expect seen.size == 100_000 and seen.all(times => times == 1)
}

// Runs a warehouse and checks it from outside, as an inspector would. These are the things that
// the proved types can't say, since they tie one type to another.
import ./desks
import ./grid
import ./traffic
import ./stock { item_count }
import ./ticks { ticks_per_second }
import ./warehouse { Warehouse }

pub fn run_for(edit house: Warehouse, seconds: Int) {
  for _ in 0..seconds * ticks_per_second { house.tick() }
}

pub fn run_audited(edit house: Warehouse, seconds: Int) {
  for _ in 0..seconds * ticks_per_second {
    (positions, errands, homes) =
      (copy house.fleet.traffic.positions, copy house.errands.of_robot, copy house.parking.homes)
    house.tick()
    check_desks(house)
    for robot, position in house.fleet.traffic.positions {
      if position.is_moving() and position != positions[robot] { check_step(house, position) }
      match (errands[robot], house.errands.of_robot[robot]) {
        (:fetch(shelf), :deliver(_)) => expect homes[shelf] == position.from == position.to
        (:put_away(shelf), :rest) =>
          expect house.parking.homes[shelf] == position.from == position.to
        (:rest, :fetch(shelf)) => check_needed(house, shelf, house.desks[house.trips[robot].desk])
        (:deliver(_), :put_away(_)) =>
          expect position.to == house.desks[house.trips[robot].desk].dock(house.trips[robot].side)
        else => {}
      }
    }
  }

  check_items(house)
}

fn check_desks(house: Warehouse) {
  for desk in house.desks {
    expect house.desks.count(other => other.block == desk.block) == 1
    for spot in grid.spots_in(desk.block) {
      expect house.parking.tenants[spot] is none and house.fleet.traffic.robot_on(spot) is none
    }
  }
}

fn check_step(house: Warehouse, position: traffic.Position) {
  expect grid.Direction.all.any(
    direction => house.aisles.step(position.from, direction) == position.to
  )
  expect not grid.is_spot(position.to)
    or house.desks.all(desk => desk.block != grid.block_of(position.to))
}

// The shelf has something for an order that's in one of that very desk's cubbyholes.
fn check_needed(house: Warehouse, shelf: Int, desk: desks.Desk) {
  expect desk.open_orders().any(order => {
    house.errands.stock.lines_of(order).any(line => line is :promised(slot) and slot / 100 == shelf)
  })
}

fn check_items(house: Warehouse) {
  var seen = List.filled(item_count, 0)
  for slot in house.errands.stock.slots {
    if slot.item() is some(item) { seen[item] += 1 }
  }

  for line in house.errands.stock.lines {
    if line is :packed(item) { seen[item] += 1 }
  }

  expect seen.size == 100_000 and seen.all(times => times == 1)
}

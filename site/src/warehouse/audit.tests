// Runs a warehouse and checks it from outside, as an inspector would. It works things out
// for itself, so that it doesn't share a mistake with the code or its claims.
import ./catalog { Product }
import ./desks
import ./errands { Errand }
import ./grid
import ./stock { Line, LineId, OrderId, Stock, item_count }
import ./ticks { Tick, ticks_per_second }
import ./traffic { RobotId, all_robots }
import ./warehouse { Warehouse }

pub fn run_for(edit house: Warehouse, seconds: Int) {
  for _ in 0..seconds * ticks_per_second { house.tick() }
}

// What the inspector noted just before a tick.
data Before {
  positions: List<traffic.Position>,
  errands: List<Errand>,
  homes: List<grid.Square?>,
  lines: List<Line>,
  desks: List<desks.Desk>,
  shipped_count: Int,
}

fn Before.new(house: Warehouse) -> Before {
  Before {
    positions: house.fleet.traffic.positions,
    errands: house.errands.of_robot,
    homes: house.parking.homes,
    lines: house.errands.stock.lines,
    desks: house.desks,
    shipped_count: house.orders.shipped_count,
  }
}

// It notes when each order shipped, and doesn't rely on the warehouse's own record of that. So it
// has to see every tick from its first.
pub type Audit { shipped_at: Map<OrderId, Tick> = Map() }

pub fn Audit.new() -> Audit { Audit {} }

pub fn run_audited(edit house: Warehouse, seconds: Int) {
  var audit = Audit()
  for _ in 0..seconds * ticks_per_second { audit.tick(edit house) }
  check_items(house)
}

pub fn Audit.tick(edit self, edit house: Warehouse) {
  before = Before(house)
  house.tick()
  check_desks(house)
  @check_shipping(house, before)
  for robot in all_robots { check_robot(house, before, robot) }
  for line, state in house.errands.stock.lines {
    if state != before.lines[line] { @check_line(house, before, line) }
  }

  for shelf, home in house.parking.homes {
    if before.homes[shelf] is none and home is not none { @check_restocked(house, shelf) }
  }
}

// An order only leaves its cubbyhole when it's filled, and the next tick brings another.
fn Audit.check_shipping(edit self, house: Warehouse, before: Before) {
  var shipped = 0
  for number, desk in house.desks {
    for index, cubby in desk.cubbies {
      match (before.desks[number].cubbies[index]?.order, cubby?.order) {
        (none, opened) => {
          expect opened is some(order)
            and before.lines[order * 4..order * 4 + 4].all(line => line is :blank)
          _ = @shipped_at.swap_remove(opened else never)
        }
        (some(order), some(same)) => expect order == same
        (some(order), none) => {
          lines = house.errands.stock.lines_of(order)
          expect lines[0] is :packed(_) and lines.all(line => line is :blank | :packed(_))
          @shipped_at[order] = house.now
          shipped += 1
        }
      }
    }
  }

  expect house.orders.shipped_count == before.shipped_count + shipped
}

// It's none for an order that this audit hasn't seen ship.
fn Audit.is_back(self, order: OrderId, now: Tick) -> Bool? {
  now - try @shipped_at.get(order) >= 15 * ticks_per_second
}

// A shelf doesn't leave its desk while something that has come back would fit one of its gaps.
fn Audit.check_restocked(self, house: Warehouse, shelf: Int) {
  robot = house.errands.handlers[shelf] else panic("a shelf is given its spot while it's carried")
  trip = house.trips[robot]
  if house.fleet.square_of(robot) != house.desks[trip.desk].dock(trip.side) { return }
  goods = house.errands.stock
  var gaps = Set<Product>()
  for slot in shelf * 100..shelf * 100 + 100 {
    if goods.slots[slot] is :empty { gaps.add(goods.labels[slot]) }
  }

  for order, _ in @shipped_at {
    if @is_back(order, house.now) == false { continue }
    expect not goods.lines_of(order)
      .any(line => line is :packed(item) and gaps.has(goods.product_of(item)))
  }
}

fn check_robot(house: Warehouse, before: Before, robot: RobotId) {
  position = house.fleet.traffic.positions[robot]
  if position.is_moving() and position != before.positions[robot] { check_step(house, position) }
  (was, errand) = (before.errands[robot], house.errands.of_robot[robot])

  // A robot that was resting under the shelf is sent for it, and lifts it, in the same tick.
  if was is :rest and errand.shelf() is some(shelf) {
    check_needed(house, shelf, house.desks[house.trips[robot].desk])
    check_choice(house, before, robot, shelf)
    check_none_is_late(house, before, robot)
  }

  match (was, errand) {
    (:rest | :fetch(_), :deliver(shelf)) =>
      expect before.homes[shelf] == position.from == position.to
    (:put_away(shelf), :rest) => {
      expect house.parking.homes[shelf] == position.from == position.to
      expect house.desks.all(desk => desk.next_block != grid.block_of(position.to))
    }
    (:deliver(shelf), :put_away(_)) => _ = desk_beside(house, shelf)
    else => {}
  }
}

// Goods only leave a shelf, or come back to one, while it's at a desk.
fn Audit.check_line(self, house: Warehouse, before: Before, line: LineId) {
  match (before.lines[line], house.errands.stock.lines[line]) {
    (:blank, :wanted(_)) | (:blank | :wanted(_), :promised(_)) => {}
    (:promised(slot), :packed(_)) =>
      expect desk_beside(house, slot / 100).open_orders().has(line / 4)
    (:packed(item), :blank) => {
      expect house.desks.all(desk => not desk.open_orders().has(line / 4))
      expect @is_back(line / 4, house.now) != false
      slot = house.events
          .filter_map(event => if event.what is :restocked(slot) { slot } else { none })
          .first_where(slot => house.errands.stock.slots[slot] == :stocked(item))
        else panic("an item that's put back is shown flying to its slot")
      _ = desk_beside(house, slot / 100)
    }
    else => panic("a line goes through its states in turn")
  }
}

// Checks that a shelf is standing at its desk's dock, on a robot's back, and returns that desk.
fn desk_beside(house: Warehouse, shelf: Int) -> desks.Desk {
  robot = house.errands.of_robot.find_where(errand => errand.load() == shelf)
    else panic("no robot is carrying the shelf")
  (trip, position) = (house.trips[robot], house.fleet.traffic.positions[robot])
  expect position.from == position.to == house.desks[trip.desk].dock(trip.side)
  house.desks[trip.desk]
}

fn check_desks(house: Warehouse) {
  for desk in house.desks {
    expect house.desks.count(other => other.block == desk.block) == 1
    for spot in grid.spots_in(desk.block) {
      expect house.parking.tenants[spot] is none and house.fleet.traffic.robot_on(spot) is none
    }
  }
}

fn check_step(house: Warehouse, position: traffic.Position) {
  expect grid.Direction.all.any(
    direction => house.aisles.step(position.from, direction) == position.to
  )

  // This reads the arrows on the floor for itself, at both ends of a step along an aisle.
  if not grid.is_spot(position.from) and not grid.is_spot(position.to) {
    arrows = [position.from, position.to].filter_map(square => house.aisles.arrows[square])
    expect not arrows.is_empty()
      and arrows.all(arrow => grid.neighbor(position.from, arrow.direction) == position.to)
  }

  expect not grid.is_spot(position.to)
    or house.desks.all(desk => desk.block != grid.block_of(position.to))
}

// The shelf has something for an order that's in one of that very desk's cubbyholes.
fn check_needed(house: Warehouse, shelf: Int, desk: desks.Desk) {
  expect desk.open_orders().any(order => {
    house.errands.stock.lines_of(order).any(line => line is :promised(slot) and slot / 100 == shelf)
  })
}

// No robot is sent while a shelf for its desk is 15 seconds on the way, or any other is 30.
fn check_none_is_late(house: Warehouse, before: Before, sent: RobotId) {
  expect house.trips[sent].sent_at == house.now
  for robot, trip in house.trips {
    if before.errands[robot] is not :fetch(_) | :deliver(_) { continue }
    seconds = if trip.desk == house.trips[sent].desk { 15 } else { 30 }
    expect house.now - trip.sent_at <= seconds * ticks_per_second
  }
}

// No shelf that was free would have served more of the desk's orders, and the chosen one serves as
// many as it can. Shelves that are in a desk's way rank above the rest.
fn check_choice(house: Warehouse, before: Before, robot: RobotId, chosen: Int) {
  (goods, trip) = (house.errands.stock, house.trips[robot])
  orders = house.desks[trip.desk].open_orders().map(order => goods.lines_of(order).list())
  served =
    orders.count(lines => lines.any(line => line is :promised(slot) and slot / 100 == chosen))
  expect trip.orders_served == served

  // This is what the orders wanted before this shelf's goods were promised to them.
  wants = orders.map(lines => lines.filter_map(line => match line {
    :wanted(product) => some(product)
    :promised(slot) if slot / 100 == chosen => some(goods.labels[slot])
    else => none
  }))

  busy = Set<Int>.of(before.errands.filter_map(errand => errand.shelf()))
  var best = (false, 0)
  for shelf, home in before.homes {
    if busy.has(shelf) { continue }
    block = grid.block_of(home else panic("a shelf that has no robot is parked"))
    rank = (house.desks.any(desk => desk.next_block == block), served_by_hand(goods, shelf, wants))
    if rank.1 > 0 and rank > best { best = rank }
  }

  block = grid.block_of(before.homes[chosen] else panic("it was parked"))
  expect (house.desks.any(desk => desk.next_block == block), served) == best
}

// Heaps up a shelf's goods by product, and lets each order in turn take what it wants.
fn served_by_hand(goods: Stock, shelf: Int, wants: [List<Product>]) -> Int {
  var heaps = List.filled(Product.all.size, 0), served = 0
  for slot in shelf * 100..shelf * 100 + 100 {
    if goods.slots[slot].item() is some(item) { heaps[Int(goods.product_of(item))] += 1 }
  }

  for products in wants {
    if products.any(product => heaps[Int(product)] > 0) { served += 1 }
    for product in products { heaps[Int(product)] -= 1 }
  }

  served
}

fn check_items(house: Warehouse) {
  var seen = List.filled(item_count, 0)
  for slot in house.errands.stock.slots {
    if slot.item() is some(item) { seen[item] += 1 }
  }

  for line in house.errands.stock.lines {
    if line is :packed(item) { seen[item] += 1 }
  }

  expect seen.size == 100_000 and seen.all(times => times == 1)
}

// The whole warehouse, and what happens in one tick of it. Nothing here knows of the screen.
import random { Rng }
import ./aisles { Aisles }
import ./catalog { Product, ShelfId, shelf_count, shelf_of }
import ./demand { Demand }
import ./desks { Cubby, CubbyId, Desk, DeskId, Side, cubbies_per_desk, desk_count }
import ./dispatcher { Dispatcher }
import ./districts { Districts }
import ./errands { Errands }
import ./events { Event, Happening, remembered_ticks }
import ./fleet { Fleet }
import ./grid { Block, Square }
import ./lanes { Lane }
import ./orders { Orders }
import ./parking { Parking }
import ./plan { Plan }
import ./rules
import ./serving
import ./stock { LineId, OrderId, order_of }
import ./ticks { Tick, ticks_per_second }
import ./traffic { RobotId, all_robots, robot_count }

// Calling no more shelves than this keeps the queues short, and lets orders gather into batches.
const most_inbound_per_desk = 13

// A shelf that takes this long to come is probably in a jam, which more robots would only feed. So
// its desk calls no others until it has come, and once it's very late, no desk does.
const late_ticks = 15 * ticks_per_second
const very_late_ticks = 30 * ticks_per_second

pub const lift_ticks = 6
const pick_ticks = 2
const wrapping_ticks = 15

// A robot's latest trip. It does nothing before `busy_until`, as it's lifting or being picked from.
pub data Trip {
  desk: DeskId = 0,
  side: Side = :north,
  orders_served: Int = 0,
  sent_at: Tick = 0,
  busy_until: Tick = 0,
}

pub type Warehouse {
  pub readonly now: Tick = 0,
  pub readonly aisles: Aisles,
  pub readonly demand: Demand,
  pub readonly desks: List<Desk>,
  pub readonly districts: Districts,
  pub readonly errands: Errands,
  pub readonly events: Deque<Event> = Deque(),
  pub readonly fleet: Fleet,
  pub readonly orders: Orders = Orders(),
  pub readonly parking: Parking,
  pub readonly shelf_popularity: List<F64>,
  pub readonly trips: List<Trip> = List.filled(robot_count, Trip {}),
  dispatcher: Dispatcher,
  rng: Rng,
} where desks.size == desk_count and trips.size == robot_count
  // Robots obey the arrows, however they're painted or cleared.
  claim @fleet.has_routes_along(@aisles)
  claim every pub method { @fleet.has_obeyed(@aisles, old @fleet) }
  // The arrows only change with the paint, and then depend on nothing else.
  claim every method { @aisles.follows_its_paint(old @aisles) }
  // An order ships only when it's filled.
  claim @orders.agree_with(@errands.stock)
  // The open orders are exactly those in the cubbyholes.
  claim every desk: DeskId {
    every index: CubbyId {
      if @desks[desk].cubbies[index] is some(cubby) {
        @orders.stages[cubby.order] == :open(desk, index)
      }
    }
  }
  claim every order: OrderId {
    if @orders.stages[order] is :open(desk, index) { @desks[desk].cubbies[index]?.order == order }
  }
  // Each promised item is on its way to the desk where its order is open.
  claim every line: LineId {
    if @errands.stock.lines[line] is :promised(slot) {
      @errands.handlers[shelf_of(slot)] is some(robot)
        and @orders.stages[order_of(line)] is :open(desk, _)
        and @trips[robot].desk == desk
    }
  }
  // A shipped order is away for 15 seconds exactly, and keeps its items until it has come back.
  claim every stage in @orders.stages {
    if stage is :away(since) { since <= @now < since + rules.fifteen_seconds }
  }
  claim every method { rules.honors_rentals(self, old self) }
  claim every method except [tick] { @now == old @now }
  // No shelf goes missing, along with its goods: each has a spot, or is on a robot's back.
  claim every shelf: ShelfId {
    @parking.homes[shelf] is not none
      or (@errands.handlers[shelf] is some(robot) and @errands.of_robot[robot].load() == shelf)
  }
  // No two desks are on the same block, or on their way to it.
  claim every desk: DeskId {
    every other: DeskId {
      every block: Block {
        desk == other or not (@desks[desk].claims(block) and @desks[other].claims(block))
      }
    }
  }
  // The dispatcher's notes of the labels never go stale.
  claim @dispatcher.knows_labels(@errands.stock)

// The shelves begin scattered at random, and each robot begins at rest under one.
pub fn Warehouse.new(seed: Int, plan: Plan = Plan.plain()) -> Warehouse {
  var rng = random.new(seed), parking = Parking()
  (demand, desks) = (Demand(), plan.blocks.map(block => Desk { block }))
  errands = Errands(catalog.draw_labels(edit rng))
  shelf_popularity = districts.shelf_popularity(errands.stock.labels, demand.popularity)
  districts = Districts(desks, shelf_popularity)
  spots = rng.sample(districts.open_spots, shelf_count)
  for shelf in 0..shelf_count { parking.reserve(shelf, spots[shelf]) }

  (fleet, dispatcher) = (Fleet(spots[..robot_count]), Dispatcher(errands.stock))
  Warehouse {
    aisles: plan.aisles,
    demand,
    desks,
    districts,
    errands,
    fleet,
    parking,
    shelf_popularity,
    dispatcher,
    rng,
  }
}

// A moving desk counts where it's going.
pub fn Warehouse.plan(self) -> Plan {
  Plan.of(@desks.map(desk => desk.next_block else desk.block), @aisles)
    else panic("no two desks are going to the same block")
}

pub fn Warehouse.tick(edit self) {
  claim @now == old @now + 1

  @now += 1
  while @events.first() is some(event) and event.time <= @now - remembered_ticks {
    @events.pop_front()
  }

  @orders.receive_returns(@errands.stock, @now)
  @demand.spread_word(edit @rng, @now)
  if @now % ticks_per_second == 0 { @rank_shelves() }
  for desk in 0..desk_count {
    invariant rules.honors_rentals(self, old self)

    @tend_cubbies(desk)
    @move_if_clear(desk)
  }

  // The desks take turns, so that none gets all the robots when they're scarce.
  @dispatch(@now % desk_count)
  @run_robots()
}

fn Warehouse.rank_shelves(edit self) {
  @shelf_popularity = districts.shelf_popularity(@errands.stock.labels, @demand.popularity)
  @districts.rank(@shelf_popularity)
}

// ## What the viewer can change

pub fn Warehouse.start_craze(edit self, product: Product) { @demand.start_craze(product, @now) }

pub fn Warehouse.end_craze(edit self, product: Product) { @demand.end_craze(product, @now) }

pub fn Warehouse.is_craze(self, product: Product) -> Bool { @demand.craze_left(product, @now) > 0 }

// Returns false if the lane can't run that way without undoing other paint.
pub fn Warehouse.paint(edit self, lane: Lane) -> Bool {
  claim if result {
    @aisles.has_gained_just(lane, old @aisles)
  } else {
    identical(@aisles, old @aisles)
  }

  @fleet.forget_routes()
  @aisles.paint(lane)
}

pub fn Warehouse.rub_out(edit self, lane: Lane) {
  claim @aisles.has_lost_just(lane, old @aisles)
  claim if not (old @aisles).has_paint(lane) { identical(self, old self) }

  if not @aisles.has_paint(lane) { return }
  @fleet.forget_routes()
  @aisles.rub_out(lane)
}

pub fn Warehouse.clear_paint(edit self) {
  @fleet.forget_routes()
  @aisles.clear_paint()
}

pub fn Warehouse.can_move_desk(self, desk: DeskId, block: Block) -> Bool {
  @desks[desk].claims(block) or not @desks.any(other => other.claims(block))
}

// Has a block cleared for a desk. Asking for the block that it's on calls off its move.
pub fn Warehouse.move_desk(edit self, desk: DeskId, block: Block) -> Bool {
  if not @can_move_desk(desk, block) { return false }
  @desks[desk].next_block = if block == @desks[desk].block { none } else { block }
  @districts = Districts(@desks, @shelf_popularity)

  // A robot that was about to park there has to go elsewhere.
  for robot in 0..robot_count {
    :put_away(shelf) = @errands.of_robot[robot] else continue
    if @parking.homes[shelf] is some(spot) and @districts.is_closed(spot) {
      @parking.release(shelf)
      @find_home(robot, shelf)
    }
  }

  true
}

// ## The desks

// The shelves in the way only leave as orders need them, so a move takes a few seconds.
fn Warehouse.move_if_clear(edit self, desk: DeskId) {
  block = @desks[desk].next_block else return
  for spot in grid.spots_in(block) {
    if @parking.tenants[spot] is not none or @fleet.traffic.robot_on(spot) is not none { return }
  }

  (@desks[desk].block, @desks[desk].next_block) = (block, none)
  @districts = Districts(@desks, @shelf_popularity)
}

// Ships the orders that have been wrapped. Customers are always waiting, so an empty cubbyhole gets
// a new order at once.
fn Warehouse.tend_cubbies(edit self, desk: DeskId) {
  for index in 0..cubbies_per_desk {
    if @desks[desk].cubbies[index] is none {
      @take_order(desk, index)
    } else {
      @wrap_or_ship(desk, index)
    }
  }
}

fn Warehouse.take_order(edit self, desk: DeskId, index: CubbyId) {
  proved require @desks[desk].cubbies[index] is none

  order = @orders.open(edit @errands, edit @demand, edit @rng, desk, index, @now) else return
  @desks[desk].cubbies[index] = Cubby { order }
}

fn Warehouse.wrap_or_ship(edit self, desk: DeskId, index: CubbyId) {
  cubby = copy @desks[desk].cubbies[index] else return
  if not orders.is_filled(@errands.stock, cubby.order) { return }
  ships_at = cubby.ships_at else (@now + wrapping_ticks)
  if @now < ships_at {
    @desks[desk].cubbies[index] = Cubby { ..cubby, ships_at }
    return
  }

  @orders.ship(cubby.order, @now)
  @desks[desk].cubbies[index] = none
  @events.push_back(Event { time: @now, block: @desks[desk].block, what: :shipped(index) })
}

fn Warehouse.dispatch(edit self, desk: DeskId) {
  // If it sends a robot, that's for this desk's best shelf.
  claim every robot, errand in @errands.of_robot {
    if errand != (old @errands.of_robot)[robot] {
      errand is :fetch(shelf)
        and @trips[robot].desk == desk
        and serving.is_best(
          shelf_count,
          shelf,
          @desks[desk].open_orders(),
          old @errands,
          @parking,
          @districts,
        )
    }
  }

  (north, south) = (@count_inbound(desk, :north), @count_inbound(desk, :south))
  if north + south >= most_inbound_per_desk or not @errands.of_robot.has(:rest) { return }
  if @is_held_back(desk) { return }
  choice = @dispatcher.choose(@desks[desk], @errands, @parking, @districts) else return
  robot = @nearest_resting(choice.spot) else panic("a robot is resting")
  orders_served = dispatcher.send(edit @errands, robot, choice.shelf, @desks[desk])

  // It goes to the nearer dock, unless that has much the longer queue.
  is_above = grid.row(choice.spot) <= grid.row(@desks[desk].dock(:north)) + 1
  side = if north - south < (if is_above { 2 } else { -1 }) { Side.north } else { Side.south }
  @trips[robot] = Trip { ..@trips[robot], desk, side, orders_served, sent_at: @now }
}

// Whether a late shelf stops this desk from calling any more.
pub fn Warehouse.is_held_back(self, desk: DeskId) -> Bool {
  all_robots.any(robot => {
    trip = @trips[robot]
    allowed = if trip.desk == desk { late_ticks } else { very_late_ticks }
    @errands.of_robot[robot].inbound() is not none and @now - trip.sent_at > allowed
  })
}

fn Warehouse.count_inbound(self, desk: DeskId, side: Side) -> Int {
  var count = 0
  for robot, trip in @trips {
    if trip.desk == desk and trip.side == side and @errands.of_robot[robot].inbound() is not none {
      count += 1
    }
  }

  count
}

// A robot only rests under a shelf, so it's the nearest when that one is wanted, and is never in
// another robot's way.
fn Warehouse.nearest_resting(self, spot: Square) -> RobotId? {
  all_robots
    .filter(robot => @errands.of_robot[robot] is :rest)
    .min_by(robot => grid.steps_between(@fleet.square_of(robot), spot))
}

// ## The robots

fn Warehouse.run_robots(edit self) {
  docks = @desks.flat_map(desk => [desk.dock(:north), desk.dock(:south)])
  @fleet.finish_steps(@now)
  for robot in @fleet.standing() {
    if @now < @trips[robot].busy_until { continue }
    goal = @goal_of(robot) else @fleet.square_of(robot)
    if @fleet.is_standing_at(robot, goal) {
      @work(robot)
    } else {
      @fleet.drive(robot, goal, @aisles, docks, @now)
    }
  }
}

// It's none for a robot that's at rest, or whose shelf is still being restocked.
pub fn Warehouse.goal_of(self, robot: RobotId) -> Square? {
  match @errands.of_robot[robot] {
    :rest => none
    :fetch(shelf) | :put_away(shelf) => @parking.homes[shelf]
    :deliver(_) => @dock_of(robot)
  }
}

fn Warehouse.dock_of(self, robot: RobotId) -> Square {
  @desks[@trips[robot].desk].dock(@trips[robot].side)
}

fn Warehouse.is_at_dock(self, robot: RobotId) -> Bool {
  @fleet.is_standing_at(robot, @dock_of(robot))
}

// Does the next piece of work for a robot that has reached its goal.
fn Warehouse.work(edit self, robot: RobotId) {
  proved require if @goal_of(robot) is some(goal) { @fleet.is_standing_at(robot, goal) }

  match copy @errands.of_robot[robot] {
    :rest => {}
    :fetch(shelf) => {
      @errands.lift(robot)
      @parking.release(shelf)
      @trips[robot].busy_until = @now + lift_ticks
    }
    :deliver(shelf) => {
      _ = @restock(robot, shelf)
      @pack(robot)
    }
    :put_away(shelf) if @parking.homes[shelf] is none => @finish_visit(robot, shelf)
    :put_away(_) => {
      @errands.set_down(robot)
      @trips[robot].busy_until = @now + lift_ticks
    }
  }
}

// The shelf stays until no more returns fit its gaps, or the desk moves off.
fn Warehouse.finish_visit(edit self, robot: RobotId, shelf: ShelfId) {
  proved require @errands.of_robot[robot].load() == shelf

  if @is_at_dock(robot) and @restock(robot, shelf) { return }
  @find_home(robot, shelf)
}

fn Warehouse.pack(edit self, robot: RobotId) {
  proved require @is_at_dock(robot)

  (slot, line) = @errands.pack_one(robot)
  cubby = @desks[@trips[robot].desk].cubby_of(order_of(line))
    else panic("a shelf goes to the desk that called it")
  @hand_over(robot, :packed(slot, @fleet.square_of(robot), cubby, line))
}

fn Warehouse.restock(edit self, robot: RobotId, shelf: ShelfId) -> Bool {
  proved require @is_at_dock(robot) and @errands.of_robot[robot].load() == shelf

  slot = @orders.restock_one(edit @errands, shelf) else return false
  @hand_over(robot, :restocked(slot))
  true
}

fn Warehouse.hand_over(edit self, robot: RobotId, what: Happening) {
  @events.push_back(Event { time: @now, block: @desks[@trips[robot].desk].block, what })
  @trips[robot].busy_until = @now + pick_ticks
}

fn Warehouse.find_home(edit self, robot: RobotId, shelf: ShelfId) {
  @parking.reserve(shelf, @districts.choose_spot(@parking, shelf, @fleet.square_of(robot)))
}

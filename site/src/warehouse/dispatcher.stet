// Chooses the shelf that has something for the most of a desk's open orders. It only proposes:
// Errands refuses any trip that no order needs.
import ./catalog {
  Product, ShelfId, SlotId, first_slot, product_count, shelf_count, shelf_of, slots_per_shelf,
}
import ./desks { Desk }
import ./districts { Districts, steps_for_a_better_fit }
import ./errands { Errands }
import ./grid { Square }
import ./parking { Parking }
import ./serving {
  could_fill, count_free, count_wanted, fits, has_all_it_can, is_best, may_fetch, only_promised,
  orders_served, rank,
}
import ./stock { LineId, OrderId, Stock, first_line, lines_per_order }
import ./traffic { RobotId }

// It has a bit for each product.
type ProductSet = u32

fn only(product: Product) -> ProductSet { u32(1) << Int(product) }

// `offers` has the products that each shelf is labeled for, whether or not they're in stock.
pub type Dispatcher { offers: List<ProductSet> }

pub spec fn Dispatcher.knows_labels(self, stock: Stock) -> Bool {
  @offers.size == shelf_count
    and every slot: SlotId { @offers[shelf_of(slot)] & only(stock.labels[slot]) != 0 }
}

pub fn Dispatcher.new(stock: Stock) -> Dispatcher {
  claim result.knows_labels(stock)

  Dispatcher { offers: List.filled_by(shelf_count, shelf => offer_of(stock, shelf)) }
}

fn offer_of(stock: Stock, shelf: ShelfId) -> ProductSet {
  claim every slot in first_slot(shelf)..first_slot(shelf) + slots_per_shelf {
    result & only(stock.labels[slot]) != 0
  }

  var offer: ProductSet = 0
  for slot in first_slot(shelf)..first_slot(shelf) + slots_per_shelf {
    offer |= only(stock.labels[slot])
  }

  offer
}

// What an order wants, and hasn't yet been promised.
fn wish_of(stock: Stock, order: OrderId) -> ProductSet {
  claim every line in stock.lines_of(order) {
    if line is :wanted(product) { result & only(product) != 0 }
  }

  var wish: ProductSet = 0
  for line in stock.lines_of(order) {
    if line is :wanted(product) { wish |= only(product) }
  }

  wish
}

pub data Choice { shelf: ShelfId, spot: Square }

// Returns none if no parked shelf has anything for this desk. A shelf that's in the way of a desk
// goes first, as soon as any order needs it. Among shelves that serve as many orders, it favors one
// that's nearby or badly parked, since the trip gives that one a better spot.
pub fn Dispatcher.choose(
  self,
  desk: Desk,
  errands: Errands,
  parking: Parking,
  districts: Districts,
) -> Choice? {
  proved require @knows_labels(errands.stock)
  claim is_best(shelf_count, result?.shelf, desk.open_orders(), errands, parking, districts)

  orders = desk.open_orders()
  wishes = orders.map(order => wish_of(errands.stock, order)).filter(wish => wish != 0)
  var best: Choice? = none, best_merit = (false, 0, 0)
  for shelf, offer in @offers {
    invariant is_best(shelf, best?.shelf, orders, errands, parking, districts)
    invariant match best {
      none => best_merit == (false, 0, 0)
      some(chosen) => (best_merit.0, best_merit.1)
        == rank(chosen.shelf, orders, errands.stock, parking, districts)
    }

    if errands.handlers[shelf] is not none { continue }
    spot = parking.homes[shelf] else panic("a shelf that has no robot is parked")
    is_in_the_way = districts.is_closed(spot)

    // A shelf may run out before it has served every order that wants its products, so this quick
    // count is only an upper limit.
    at_most = wishes.count(wish => wish & offer != 0)
    proof quick_count_is_a_limit(errands.stock, shelf, offer, orders)
    prove at_most == orders.count(order => wish_of(errands.stock, order) & offer != 0)
    if at_most == 0 or (is_in_the_way, at_most) < (best_merit.0, best_merit.1) { continue }
    served = count_served(errands.stock, shelf, orders)
    if served == 0 { continue }
    convenience = (districts.misfit(shelf, spot) * steps_for_a_better_fit).to_int_clamped()
      - grid.steps_between(spot, desk.dock(:north))
    merit = (is_in_the_way, served, convenience)
    if merit > best_merit { (best, best_merit) = (Choice { shelf, spot }, merit) }
  }

  best
}

// How many of these orders would get something, if each in turn took all that it wants.
fn count_served(stock: Stock, shelf: ShelfId, orders: [OrderId]) -> Int {
  claim result == orders_served(stock, shelf, orders)

  var left = [0; product_count], served = 0
  for slot in first_slot(shelf)..first_slot(shelf) + slots_per_shelf {
    invariant every product: Product {
      left[Int(product)] == range_list(first_slot(shelf), slot)
        .count(other => stock.slots[other] is :stocked(_) and stock.labels[other] == product)
    }

    if stock.slots[slot] is :stocked(_) { left[Int(stock.labels[slot])] += 1 }
  }

  for at, order in orders {
    invariant served == orders_served(stock, shelf, orders[..at])
    invariant every product: Product {
      left[Int(product)]
        == max(count_free(stock, shelf, product) - count_wanted(stock, orders[..at], product), 0)
    }

    spec before = left
    var is_served = false
    for k, line in stock.lines_of(order) {
      invariant every product: Product {
        left[Int(product)] == max(
          before[Int(product)]
            - stock.lines_of(order)[..k].count(other => other == :wanted(product)),
          0,
        )
      }

      invariant is_served == any other in stock.lines_of(order)[..k] {
        other is :wanted(product) and before[Int(product)] > 0
      }

      if line is :wanted(product) and left[Int(product)] > 0 {
        left[Int(product)] -= 1
        is_served = true
      }
    }

    if is_served { served += 1 }
  }

  served
}

// Sends a robot for a shelf, and promises the desk's orders all that they want from it. Returns how
// many orders that serves.
pub fn send(edit errands: Errands, robot: RobotId, shelf: ShelfId, desk: Desk) -> Int {
  proved require errands.of_robot[robot] is :rest and errands.handlers[shelf] is none
  claim only_promised(errands, old errands, robot, desk) and may_fetch(errands, robot, shelf)
  claim every order in desk.open_orders() { has_all_it_can(errands.stock, shelf, order) }

  var served = 0
  orders = desk.open_orders()
  for at, order in orders {
    // The proof is much slower without these.
    invariant only_promised(errands, old errands, robot, desk)
      and may_fetch(errands, robot, shelf)
      and every done in orders[..at] { has_all_it_can(errands.stock, shelf, done) }

    var is_served = false
    for line in first_line(order)..first_line(order) + lines_per_order {
      invariant only_promised(errands, old errands, robot, desk)
        and may_fetch(errands, robot, shelf)
      invariant every done in orders[..at] { has_all_it_can(errands.stock, shelf, done) }
      invariant every done in first_line(order)..line { not could_fill(errands.stock, shelf, done) }

      if promise_from(edit errands, robot, shelf, line) { is_served = true }
    }

    if is_served { served += 1 }
  }

  served
}

fn promise_from(edit errands: Errands, robot: RobotId, shelf: ShelfId, line: LineId) -> Bool {
  proved require may_fetch(errands, robot, shelf)
  claim not could_fill(errands.stock, shelf, line)
  claim every other: LineId {
    if could_fill(errands.stock, shelf, other) { could_fill(old errands.stock, shelf, other) }
  }

  if errands.stock.lines[line] is not :wanted(_) { return false }

  // Each line starts looking at a different slot, so the gaps are spread over the shelf.
  for k in 0..slots_per_shelf {
    invariant identical(errands, old errands)
    invariant every slot in first_slot(shelf)..first_slot(shelf) + slots_per_shelf {
      // Since 37 × 73 ends in 01, this is the turn at which the slot is tried.
      if ((slot - line) * 73).floor_mod(slots_per_shelf) < k { not fits(errands.stock, slot, line) }
    }

    if errands.send_for(robot, first_slot(shelf) + (line + k * 37) % slots_per_shelf, line) {
      return true
    }
  }

  false
}

proof fn quick_count_is_a_limit(
  stock: Stock,
  shelf: ShelfId,
  offer: ProductSet,
  orders: [OrderId],
) {
  require every slot in first_slot(shelf)..first_slot(shelf) + slots_per_shelf {
    offer & only(stock.labels[slot]) != 0
  }

  claim orders_served(stock, shelf, orders)
    <= orders.count(order => wish_of(stock, order) & offer != 0)

  if orders.size > 0 {
    quick_count_is_a_limit(stock, shelf, offer, orders[..orders.size - 1])
  }
}

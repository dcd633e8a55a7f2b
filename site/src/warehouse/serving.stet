// What it means for a shelf to serve orders, and to be the best one for them. This is only for
// proofs, and never runs.
import ./catalog { Product, ShelfId, SlotId, shelf_of, slots_per_shelf }
import ./desks { Desk }
import ./districts { Districts }
import ./errands { Errands }
import ./parking { Parking }
import ./stock { LineId, OrderId, Stock, lines_per_order, order_of }
import ./traffic { RobotId }

// How many of a product a shelf has, that nobody has been promised.
pub spec fn count_free(stock: Stock, shelf: ShelfId, product: Product) -> Int {
  range_list(shelf * slots_per_shelf, (shelf + 1) * slots_per_shelf)
    .count(slot => stock.slots[slot] is :stocked(_) and stock.labels[slot] == product)
}

pub spec fn count_wanted(stock: Stock, orders: [OrderId], product: Product) -> Int {
  orders.sum(order => stock.lines_of(order).count(line => line == :wanted(product)))
}

// An order is served if it wants something that the orders ahead of it wouldn't use up.
pub spec fn is_served(stock: Stock, shelf: ShelfId, order: OrderId, ahead: [OrderId]) -> Bool {
  any line in stock.lines_of(order) {
    line is :wanted(product)
      and count_wanted(stock, ahead, product) < count_free(stock, shelf, product)
  }
}

pub spec fn orders_served(stock: Stock, shelf: ShelfId, orders: [OrderId]) -> Int {
  claim result >= 0

  order = orders.last() else return 0
  ahead = orders[..orders.size - 1]
  orders_served(stock, shelf, ahead) + (if is_served(stock, shelf, order, ahead) { 1 } else { 0 })
}

// ## Choosing a shelf

// A shelf that's in a desk's way outranks any other.
pub spec fn rank(
  shelf: ShelfId,
  orders: [OrderId],
  stock: Stock,
  parking: Parking,
  districts: Districts,
) -> (Bool, Int) {
  (
    parking.homes[shelf] is some(spot) and districts.is_closed(spot),
    orders_served(stock, shelf, orders),
  )
}

// The chosen shelf is free and serves some order, and no other such shelf outranks it, of the first
// `among`.
pub spec fn is_best(
  among: Int,
  chosen: ShelfId?,
  orders: [OrderId],
  errands: Errands,
  parking: Parking,
  districts: Districts,
) -> Bool {
  (if chosen is some(best) { is_candidate(best, orders, errands) }) and every shelf: ShelfId {
    if shelf < among and is_candidate(shelf, orders, errands) {
      chosen is some(best)
        and rank(shelf, orders, errands.stock, parking, districts)
          <= rank(best, orders, errands.stock, parking, districts)
    }
  }
}

spec fn is_candidate(shelf: ShelfId, orders: [OrderId], errands: Errands) -> Bool {
  errands.handlers[shelf] is none and orders_served(errands.stock, shelf, orders) > 0
}

// ## Sending for it

pub spec fn fits(stock: Stock, slot: SlotId, line: LineId) -> Bool {
  stock.slots[slot] is :stocked(_) and stock.lines[line] == :wanted(stock.labels[slot])
}

pub spec fn could_fill(stock: Stock, shelf: ShelfId, line: LineId) -> Bool {
  any slot in shelf * slots_per_shelf..(shelf + 1) * slots_per_shelf { fits(stock, slot, line) }
}

// The order wants nothing that's still free on the shelf.
pub spec fn has_all_it_can(stock: Stock, shelf: ShelfId, order: OrderId) -> Bool {
  every line in order * lines_per_order..(order + 1) * lines_per_order {
    not could_fill(stock, shelf, line)
  }
}

// All that has changed is that this robot is bringing items for lines that this desk's orders
// wanted.
pub spec fn only_promised(errands: Errands, before: Errands, robot: RobotId, desk: Desk) -> Bool {
  errands.stock.labels == before.stock.labels
    and (every other: RobotId {
      other == robot or errands.of_robot[other] == before.of_robot[other]
    })
    and every line: LineId {
      errands.stock.lines[line] == before.stock.lines[line]
        or (before.stock.lines[line] is :wanted(_)
          and errands.stock.lines[line] is :promised(slot)
          and errands.of_robot[robot] == :fetch(shelf_of(slot))
          and any cubby in desk.cubbies { cubby?.order == order_of(line) })
    }
}

pub spec fn may_fetch(errands: Errands, robot: RobotId, shelf: ShelfId) -> Bool {
  errands.of_robot[robot] == :fetch(shelf)
    or (errands.of_robot[robot] is :rest and errands.handlers[shelf] is none)
}

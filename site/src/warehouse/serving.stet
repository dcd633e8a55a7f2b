// What it means for a shelf to serve orders. This is only for proofs, and never runs.
import ./catalog { Product, ShelfId, SlotId, slots_per_shelf }
import ./stock { LineId, OrderId, Stock, lines_per_order }

// How many of a product a shelf has, that nobody has been promised.
pub spec fn count_free(stock: Stock, shelf: ShelfId, product: Product) -> Int {
  range_list(shelf * slots_per_shelf, (shelf + 1) * slots_per_shelf)
    .count(slot => stock.slots[slot] is :stocked(_) and stock.labels[slot] == product)
}

pub spec fn count_wanted(stock: Stock, orders: [OrderId], product: Product) -> Int {
  orders.sum(order => stock.lines_of(order).count(line => line == :wanted(product)))
}

// An order is served if it wants something that the orders ahead of it wouldn't use up.
pub spec fn is_served(stock: Stock, shelf: ShelfId, order: OrderId, ahead: [OrderId]) -> Bool {
  any line in stock.lines_of(order) {
    line is :wanted(product)
      and count_wanted(stock, ahead, product) < count_free(stock, shelf, product)
  }
}

pub spec fn orders_served(stock: Stock, shelf: ShelfId, orders: [OrderId]) -> Int {
  claim result >= 0

  order = orders.last() else return 0
  ahead = orders[..orders.size - 1]
  orders_served(stock, shelf, ahead) + (if is_served(stock, shelf, order, ahead) { 1 } else { 0 })
}

pub spec fn fits(stock: Stock, slot: SlotId, line: LineId) -> Bool {
  stock.slots[slot] is :stocked(_) and stock.lines[line] == :wanted(stock.labels[slot])
}

pub spec fn could_fill(stock: Stock, shelf: ShelfId, line: LineId) -> Bool {
  any slot in shelf * slots_per_shelf..(shelf + 1) * slots_per_shelf { fits(stock, slot, line) }
}

// The order wants nothing that's still free on the shelf.
pub spec fn has_all_it_can(stock: Stock, shelf: ShelfId, order: OrderId) -> Bool {
  every line in order * lines_per_order..(order + 1) * lines_per_order {
    not could_fill(stock, shelf, line)
  }
}

// What it means for a shelf to serve orders. This is only for proofs, and never runs.
import ./catalog { Product, ShelfId, slots_per_shelf }
import ./stock { OrderId, Stock }

// How many of a product a shelf has, that nobody has been promised.
pub spec fn count_free(stock: Stock, shelf: ShelfId, product: Product) -> Int {
  range_list(shelf * slots_per_shelf, (shelf + 1) * slots_per_shelf)
    .count(slot => stock.slots[slot] is :stocked(_) and stock.labels[slot] == product)
}

pub spec fn count_wanted(stock: Stock, orders: [OrderId], product: Product) -> Int {
  orders.sum(order => stock.lines_of(order).count(line => line == :wanted(product)))
}

// An order is served if it wants something that the orders ahead of it wouldn't use up.
pub spec fn is_served(stock: Stock, shelf: ShelfId, order: OrderId, ahead: [OrderId]) -> Bool {
  any line in stock.lines_of(order) {
    line is :wanted(product)
      and count_wanted(stock, ahead, product) < count_free(stock, shelf, product)
  }
}

pub spec fn orders_served(stock: Stock, shelf: ShelfId, orders: [OrderId]) -> Int {
  claim result >= 0

  order = orders.last() else return 0
  ahead = orders[..orders.size - 1]
  orders_served(stock, shelf, ahead) + (if is_served(stock, shelf, order, ahead) { 1 } else { 0 })
}

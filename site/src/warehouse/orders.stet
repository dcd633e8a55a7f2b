// An order's life. It's opened at a desk, filled and shipped. Everything here is rented, so in time
// it comes back, and it keeps its items until each has been put on a shelf again.
import random { Rng }
import ./catalog { ShelfId, SlotId, first_slot, product_count, slots_per_shelf }
import ./demand { Demand }
import ./errands { Errands }
import ./stock { LineId, OrderId, Stock, first_line, lines_per_order, order_count }
import ./ticks { Tick, ticks_per_second }

const rental_ticks = 15 * ticks_per_second

data Rental { order: OrderId, due: Tick }

// `returns` has a queue for each product, of the lines that have come back.
pub type Orders {
  pub readonly shipped_count: Int = 0,
  unused: List<OrderId>,
  rentals: Deque<Rental> = Deque(),
  returns: List<Deque<LineId>>,
}

pub fn Orders.new() -> Orders {
  Orders {
    unused: List.filled_by(order_count, order => order),
    returns: List.filled(product_count, Deque<LineId>()),
  }
}

// Takes a customer's order, unless every order is in use.
pub fn Orders.open(
  edit self,
  edit errands: Errands,
  edit demand: Demand,
  edit rng: Rng,
  now: Tick,
) -> OrderId? {
  order = try @unused.pop()
  for k in 0..rng.between(1, lines_per_order) {
    errands.request(first_line(order) + k, demand.choose(edit rng, now))
  }

  order
}

pub fn is_filled(stock: Stock, order: OrderId) -> Bool {
  stock.lines_of(order).all(line => line is :blank | :packed(_))
}

pub fn Orders.ship(edit self, order: OrderId, now: Tick) {
  @rentals.push_back(Rental { order, due: now + rental_ticks })
  @shipped_count += 1
}

pub fn Orders.receive_returns(edit self, stock: Stock, now: Tick) {
  while @rentals.first() is some(rental) and rental.due <= now {
    for k, line in stock.lines_of(rental.order) {
      :packed(item) = line else continue
      @returns[Int(stock.product_of(item))].push_back(first_line(rental.order) + k)
    }

    @rentals.pop_front()
  }
}

// Puts one returned item into a gap on this shelf, and returns where, if any has come back for it.
pub fn Orders.restock_one(edit self, edit errands: Errands, shelf: ShelfId) -> SlotId? {
  for slot in first_slot(shelf)..first_slot(shelf) + slots_per_shelf {
    if errands.stock.slots[slot] is not :empty { continue }
    line = @returns[Int(errands.stock.labels[slot])].pop_front() else continue
    if not errands.restock(line, slot) { panic("a return fits any gap that has its label") }
    order = stock.order_of(line)
    if errands.stock.lines_of(order).all(other => other is :blank) { @unused.push(order) }
    return slot
  }

  none
}

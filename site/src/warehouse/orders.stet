// An order's life. It's opened at a desk, filled and shipped. Everything here is rented, so in time
// it comes back, and it keeps its items until each has been put on a shelf again.
import random { Rng }
import ./catalog { ShelfId, SlotId, first_slot, product_count, slots_per_shelf }
import ./demand { Demand }
import ./desks { CubbyId, DeskId }
import ./errands { Errands }
import ./stock { LineId, OrderId, Stock, first_line, lines_per_order, order_count, order_of }
import ./ticks { Tick, ticks_per_second }

const rental_ticks = 15 * ticks_per_second

// An order goes through these in turn, and then round again.
pub type Stage = unused | open(desk: DeskId, cubby: CubbyId) | away(since: Tick) | back

// `rentals` has the orders that are away. `returns` has a queue for each product, of the lines that
// have come back.
pub type Orders {
  pub readonly shipped_count: Int = 0,
  pub readonly stages: List<Stage> = List.filled(order_count, Stage.unused),
  unused: List<OrderId>,
  rentals: Deque<OrderId> = Deque(),
  returns: List<Deque<LineId>>,
} where stages.size == order_count and returns.size == product_count
  claim has_no_repeats(@unused) and every order in @unused { @stages[order] is :unused }
  claim has_no_repeats(@rentals.items())
  claim every order: OrderId { @rentals.items().has(order) == (@stages[order] is :away(_)) }

  // The rentals are in the order that they left, so the first is the first that's due.
  claim every later in 0..@rentals.size {
    every earlier in 0..later {
      @stages[@rentals.items()[earlier]] is :away(first)
        and @stages[@rentals.items()[later]] is :away(second)
        and first <= second
    }
  }

spec fn has_no_repeats<T: Equal>(items: [T]) -> Bool {
  every later in 0..items.size {
    every earlier in 0..later { items[earlier] != items[later] }
  }
}

// Only an open order is waiting for anything, so none ships until it's filled. The queues have only
// items whose orders have come back.
pub spec fn Orders.agree_with(self, stock: Stock) -> Bool {
  (every line: LineId {
    if stock.lines[line] is :wanted(_) | :promised(_) { @stages[order_of(line)] is :open(_, _) }
  })
    and every product in 0..product_count {
      has_no_repeats(@returns[product].items()) and every line in @returns[product].items() {
        @stages[order_of(line)] is :back
          and stock.lines[line] is :packed(item)
          and Int(stock.labels[item]) == product
      }
    }
}

pub fn Orders.new() -> Orders {
  Orders {
    unused: List.filled_by(order_count, order => order),
    returns: List.filled(product_count, Deque<LineId>()),
  }
}

// Takes a customer's order for a cubbyhole, unless every order is in use.
pub fn Orders.open(
  edit self,
  edit errands: Errands,
  edit demand: Demand,
  edit rng: Rng,
  desk: DeskId,
  cubby: CubbyId,
  now: Tick,
) -> OrderId? {
  proved require @agree_with(errands.stock)
  claim @agree_with(errands.stock)

  order = try @unused.pop()
  @stages[order] = :open(desk, cubby)
  for k in 0..rng.between(1, lines_per_order) {
    errands.request(first_line(order) + k, demand.choose(edit rng, now))
  }

  order
}

pub fn is_filled(stock: Stock, order: OrderId) -> Bool {
  claim result == every line: LineId {
    if order_of(line) == order { stock.lines[line] is :blank | :packed(_) }
  }

  stock.lines_of(order).all(line => line is :blank | :packed(_))
}

pub fn Orders.ship(edit self, order: OrderId, now: Tick) {
  proved require @stages[order] is :open(_, _)
  proved require every stage in @stages {
    if stage is :away(since) { since <= now }
  }

  @stages[order] = :away(now)
  @rentals.push_back(order)
  @shipped_count += 1
}

pub fn Orders.receive_returns(edit self, stock: Stock, now: Tick) {
  proved require @agree_with(stock)
  claim @agree_with(stock)
  claim every order, was in old @stages {
    @stages[order]
      == if was is :away(since) and since + rental_ticks <= now { Stage.back } else { was }
  }

  while @rentals.first() is some(order)
      and @stages[order] is :away(since)
      and since + rental_ticks <= now {
    invariant every other, was in old @stages {
      @stages[other] == was
        or (@stages[other] is :back and was is :away(left) and left + rental_ticks <= now)
    }

    @take_back_first(stock)
  }
}

fn Orders.take_back_first(edit self, stock: Stock) {
  proved require @agree_with(stock) and not @rentals.is_empty()
  claim @agree_with(stock)
  claim @stages == (old @stages).with_item_at((old @rentals).items()[0], :back)

  order = @rentals.pop_front() else never
  @stages[order] = :back
  for line in first_line(order)..first_line(order) + lines_per_order {
    invariant every product in 0..product_count {
      every queued in @returns[product].items() { order_of(queued) != order or queued < line }
    }

    :packed(item) = stock.lines[line] else continue
    @returns[Int(stock.product_of(item))].push_back(line)
  }
}

// Puts one returned item into a gap on this shelf, and returns where, if any has come back for it.
pub fn Orders.restock_one(edit self, edit errands: Errands, shelf: ShelfId) -> SlotId? {
  proved require @agree_with(errands.stock)
  claim @agree_with(errands.stock)
  claim errands.of_robot == old errands.of_robot and errands.handlers == old errands.handlers

  // It only touches orders that have come back.
  claim every order: OrderId {
    @stages[order] == (old @stages)[order]
      or ((old @stages)[order] is :back and @stages[order] is :unused)
  }

  claim every line: LineId {
    errands.stock.lines[line] == (old errands.stock.lines)[line]
      or ((old @stages)[order_of(line)] is :back and errands.stock.lines[line] is :blank)
  }

  for slot in first_slot(shelf)..first_slot(shelf) + slots_per_shelf {
    if errands.stock.slots[slot] is not :empty { continue }
    line = @returns[Int(errands.stock.labels[slot])].pop_front() else continue
    if not errands.restock(line, slot) { panic("a return fits any gap that has its label") }
    order = order_of(line)
    if errands.stock.lines_of(order).all(other => other is :blank) {
      @stages[order] = :unused
      @unused.push(order)
    }

    return slot
  }

  none
}

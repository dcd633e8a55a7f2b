import ./catalog { Product, slot_count }

test "a shipped order comes back after its rental, and is free again once it's all restocked" {
  var errands = Errands(List.filled(slot_count, Product.coffee)), orders = Orders()
  order = orders.unused.pop() else panic("none is in use")
  orders.stages[order] = :open(0, 0)
  for k in 0..2 {
    errands.request(first_line(order) + k, :coffee)
    expect errands.send_for(0, 300 + k, first_line(order) + k)
  }

  errands.lift(0)
  for _ in 0..2 {
    expect not is_filled(errands.stock, order)
    _ = errands.pack_one(0)
  }

  expect is_filled(errands.stock, order)
  orders.ship(order, 100)
  orders.receive_returns(errands.stock, 99 + rental_ticks)
  expect orders.restock_one(edit errands, 3) is none

  orders.receive_returns(errands.stock, 100 + rental_ticks)
  expect orders.restock_one(edit errands, 4) is none
  expect orders.restock_one(edit errands, 3) == 300 and not orders.unused.has(order)
  expect orders.restock_one(edit errands, 3) == 301 and orders.unused.has(order)
}

test "each new order wants something, and they stop when every order is in use" {
  var errands = Errands(List.filled(slot_count, Product.coffee)), orders = Orders()
  var demand = Demand(), rng = random.new(1)
  for _ in 0..order_count {
    expect orders.open(edit errands, edit demand, edit rng, 0, 0, 0) is some(order)
      and not is_filled(errands.stock, order)
  }

  expect orders.open(edit errands, edit demand, edit rng, 0, 0, 0) is none
}

// The first slot is for candy, and all the others are for coffee.
fn coffee_stock() -> Stock {
  Stock.new(List.filled_by(slot_count, slot => if slot == 0 {
    Product.candy
  } else {
    Product.coffee
  }))
}

test "an item goes from its shelf to an order, and back to another slot" {
  var stock = coffee_stock()
  for line in 0..2 {
    stock.request(line, :coffee)
    expect stock.promise(7 + line, line)
    expect stock.pack(7 + line) == line
  }

  expect stock.lines_of(0) == [:packed(7), :packed(8), :blank, :blank]
  expect stock.restock(0, 8)
  expect stock.slots[7..9] == [:empty, :stocked(7)] and stock.lines[0] == :blank
}

test "a promise is refused if the item is spoken for, or isn't what's wanted" {
  var stock = coffee_stock()
  stock.request(0, :coffee)
  stock.request(4, :coffee)
  expect not stock.promise(0, 0)
  expect stock.promise(1, 0)
  expect not stock.promise(1, 4)
  expect not stock.promise(2, 0)
}

test "a returned item doesn't go in a full slot, or under another product's label" {
  var stock = coffee_stock()
  stock.request(0, :candy)
  stock.request(1, :coffee)
  expect stock.promise(0, 0) and stock.promise(1, 1)
  expect (stock.pack(0), stock.pack(1)) == (0, 1)
  expect not stock.restock(1, 2)
  expect not stock.restock(1, 0)
}

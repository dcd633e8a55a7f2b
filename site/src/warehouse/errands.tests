fn wanting_coffee() -> Errands {
  var errands = Errands(List.filled(slot_count, Product.coffee))
  for line in 0..3 { errands.request(line, :coffee) }
  errands
}

test "a robot brings a shelf for two orders, and then puts it away" {
  var errands = wanting_coffee()
  expect errands.send_for(5, 730, 0) and errands.send_for(5, 712, 1)
  expect errands.of_robot[5] == :fetch(7)
  errands.lift(5)
  expect errands.pack_one(5) == (712, 1) and errands.of_robot[5] == :deliver(7)
  expect errands.pack_one(5) == (730, 0) and errands.of_robot[5] == :put_away(7)
  errands.set_down(5)
  expect errands.of_robot[5] == :rest and errands.handlers[7] is none
}

test "no robot is sent for a line that wants nothing" {
  var errands = wanting_coffee()
  expect not errands.send_for(5, 730, 3)
  expect errands.of_robot[5] == :rest
}

test "a shelf isn't given to two robots, nor a robot two shelves" {
  var errands = wanting_coffee()
  expect errands.send_for(5, 730, 0)
  expect not errands.send_for(6, 731, 1) and not errands.send_for(5, 830, 1)
}

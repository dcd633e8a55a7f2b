import random

// Shelf 0 is the most popular, and so on down.
fn ranked_in_order(desks: [Desk]) -> Districts {
  Districts(desks, List.filled_by(shelf_count, shelf => -F64(shelf)))
}

test "a popular shelf is parked beside a desk, and an unpopular one far from them all" {
  packing = desks.first_desks()
  districts = ranked_in_order(packing)
  dock = packing[2].dock(:north)
  expect grid.steps_between(districts.choose_spot(Parking(), 0, dock), dock) <= 2
  far = districts.choose_spot(Parking(), shelf_count - 1, dock)
  expect packing.all(desk => grid.steps_between(far, desk.dock(:north)) > 10)
}

test "every shelf finds an open spot, even while every desk is moving" {
  var moving = desks.first_desks(), parking = Parking()
  for edit desk in moving { desk.next_block = desk.block + 1 }
  districts = ranked_in_order(moving)
  for shelf in 0..shelf_count {
    spot = districts.choose_spot(parking, shelf, 0)
    block = grid.block_of(spot)
    expect grid.is_spot(spot)
      and moving.all(desk => block != desk.block and block != desk.block + 1)
    parking.reserve(shelf, spot)
  }
}

test "tidiness tells a sorted floor from a shuffled one" {
  districts = ranked_in_order(desks.first_desks())
  var sorted = Parking()
  var shuffled = Parking()
  var spots = copy districts.open_spots
  var rng = random.new(1)
  rng.shuffle(edit spots)
  for shelf in 0..shelf_count {
    sorted.reserve(shelf, districts.open_spots[shelf * spots.size / shelf_count])
    shuffled.reserve(shelf, spots[shelf])
  }

  expect districts.tidiness(sorted) == 1.0 and districts.tidiness(shuffled) < 0.08
}

import random
import ./desks { Cubby, Desk }

data Scene { desk: Desk, errands: Errands, parking: Parking, districts: Districts }

// The middle desk has these orders, and every shelf is parked where it belongs.
fn scene_with(orders: [List<Product>]) -> Scene {
  var rng = random.new(1), parking = Parking(), desk = copy desks.first_desks()[2]
  var errands = Errands(catalog.draw_labels(edit rng))
  districts = Districts(desks.first_desks(), List.filled_by(shelf_count, shelf => -F64(shelf)))
  for shelf in 0..shelf_count {
    parking.reserve(shelf, districts.open_spots[shelf * districts.open_spots.size / shelf_count])
  }

  for order, products in orders.first_items(desks.cubbies_per_desk) {
    desk.cubbies[order] = Cubby { order }
    for k, product in products.first_items(lines_per_order) {
      errands.request(first_line(order) + k, product)
    }
  }

  Scene { desk, errands, parking, districts }
}

fn Scene.choice(self) -> Choice? {
  Dispatcher(@errands.stock).choose(@desk, @errands, @parking, @districts)
}

fn Scene.labels_on(self, shelf: ShelfId) -> [Product] {
  @errands.stock.labels[shelf * 100..shelf * 100 + 100]
}

test "nothing is chosen for a desk that has no orders" { expect scene_with([]).choice() is none }

test "two small orders count for more than one large one" {
  var scene = scene_with([[:coffee, :coffee, :coffee, :coffee], [:anchors], [:magnets]])
  choice = scene.choice() else panic("some shelf has those")
  expect scene.labels_on(choice.shelf).has(:anchors) and scene.labels_on(choice.shelf).has(:magnets)
  expect send(edit scene.errands, 0, choice.shelf, scene.desk) == 2

  // Those two have been promised all that they want, so the large one's turn comes.
  expect scene.choice() is some(next) and send(edit scene.errands, 1, next.shelf, scene.desk) == 1
  expect scene.errands.stock.lines_of(0).all(line => line is :promised(_))
}

test "a shelf that's in a desk's way is fetched first, though it serves fewer orders" {
  var scene = scene_with([[:coffee], [:anchors], [:anchors]]), moving = desks.first_desks()
  spot = scene.parking.homes[500] else panic("it's parked")
  expect scene.labels_on(500).has(:coffee)
  moving[0].next_block = grid.block_of(spot)
  scene.districts = Districts(moving, List.filled(shelf_count, 0.0))
  expect scene.choice() is some(choice) and grid.block_of(choice.spot) == grid.block_of(spot)
}

test "of the shelves that serve as many orders, one that's nearby or badly parked wins" {
  var scene = scene_with([[:coffee]])
  dock = scene.desk.dock(:north)
  expect scene.choice() is some(near) and grid.steps_between(near.spot, dock) <= 4

  // Shelf 20 belongs beside a desk, and is moved to the farthest spot that's free.
  expect scene.labels_on(20).has(:coffee)
  far = scene.districts.open_spots.last_where(spot => scene.parking.tenants[spot] is none)
    else panic("there are more spots than shelves")
  scene.parking.release(20)
  scene.parking.reserve(20, far)
  expect scene.choice() == Choice { shelf: 20, spot: far }
}

// Takes the goods off a copy of the shelf one by one, and counts the orders that get any.
fn Scene.served_by_hand(self, shelf: ShelfId, orders: [List<Product>]) -> Int {
  var goods = @labels_on(shelf).list(), served = 0
  for order in orders.first_items(50) {
    size_before = goods.size
    for product in order.first_items(4) {
      if goods.find(product) is some(at) { _ = goods.swap_remove(at) }
    }

    if goods.size < size_before { served += 1 }
  }

  served
}

fn is_best_chosen(orders: [List<Product>]) -> Bool {
  var scene = scene_with(orders)
  served = List.filled_by(shelf_count, shelf => scene.served_by_hand(shelf, orders))
  choice = scene.choice() else return served.max() == 0
  served[choice.shelf] == served.max()
    and send(edit scene.errands, 0, choice.shelf, scene.desk) == served[choice.shelf]
}

test "no other shelf would serve more orders" (orders: List<List<Product>>) {
  expect is_best_chosen(orders)
}

test "a shelf gets no credit for orders that it would run out before serving" {
  expect is_best_chosen(List<List<Product>>.filled(14, [:coffee, :coffee]) + [[:coffee], [:shirts]])
  expect is_best_chosen(List<List<Product>>.filled(50, [:drums]))
}

test "a shelf that has sold out isn't chosen, even if it's in a desk's way" {
  var scene = scene_with([[:coffee]]), moving = desks.first_desks()
  spot = scene.parking.homes[500] else panic("it's parked")
  moving[0].next_block = grid.block_of(spot)
  scene.districts = Districts(moving, List.filled(shelf_count, 0.0))

  // Other orders take all the coffee from that block.
  var line = 100
  for shelf in grid.spots_in(grid.block_of(spot))
      .filter_map(other => scene.parking.tenants[other]) {
    for slot in shelf * 100..shelf * 100 + 100 {
      if scene.errands.stock.labels[slot] != :coffee { continue }
      scene.errands.request(line, :coffee)
      expect scene.errands.send_for(0, slot, line)
      scene.errands.lift(0)
      _ = scene.errands.pack_one(0)
      scene.errands.set_down(0)
      line += 1
    }
  }

  expect scene.choice() is some(choice) and grid.block_of(choice.spot) != grid.block_of(spot)
}

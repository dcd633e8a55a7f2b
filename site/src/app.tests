import test_tabs { BrowserTab, open_tab, wait }
import ./viewer {
  Point, color_on, is_cool, is_dark, is_pale, is_warm, middle_of, middle_of_block, open_warehouse,
  twin, watch,
}
import ./warehouse/catalog { Product }
import ./warehouse/grid { Square }
import ./warehouse/warehouse { Warehouse }

with test_tabs

// The spots of a few full shelves that are mostly this product, and that no robot has been sent
// for.
fn spots_with(house: Warehouse, product: Product) -> List<Square> {
  var spots = List<Square>()
  for shelf, home in house.parking.homes {
    is_full =
      house.errands.stock.slots[shelf * 100..shelf * 100 + 100].all(slot => slot is :stocked(_))
    if house.errands.stock.labels[shelf * 100 + 50] != product or not is_full { continue }
    if house.errands.handlers[shelf] is none and home is some(spot) { spots.push(spot) }
  }

  spots[..4].list()
}

test "best sellers are warm, the worst are cool, and an empty spot is dark" {
  set_time_limit(2m)
  (tab, house) = (open_warehouse(), twin())
  for spot in spots_with(house, :coffee) { expect is_warm(color_on(tab, middle_of(spot))) }
  for spot in spots_with(house, :anchors) { expect is_cool(color_on(tab, middle_of(spot))) }

  empty = house.districts.open_spots.filter(
    spot => house.parking.tenants[spot] is none and house.fleet.traffic.robot_on(spot) is none
  )
  for spot in empty.last_items(4) { expect is_dark(color_on(tab, middle_of(spot))) }
}

test "the picture comes back after the GPU is lost" {
  set_time_limit(2m)
  tab = open_warehouse()
  tab.lose_gpu(missing_for: 1s)
  watch(tab, 3s)
  expect spots_with(twin(), :coffee).count(spot => is_warm(color_on(tab, middle_of(spot)))) >= 3
}

test "a browser that has no GPU is told so" {
  tab = open_tab("/")
  wait(100ms)
  expect tab.is_visible("This page needs WebGPU.")
}

// The robots that are halfway along a straight step in an aisle, with or without a shelf.
fn robots_under_way(house: Warehouse, is_loaded: Bool) -> List<(Point, Point)> {
  var found = List<(Point, Point)>()
  for robot, position in house.fleet.traffic.positions {
    driver = house.fleet.drivers[robot]
    is_in_aisle = not grid.is_spot(position.from) and not grid.is_spot(position.to)
    if not is_in_aisle or not position.is_moving() or driver.heading != driver.last_heading {
      continue
    }

    if (house.errands.of_robot[robot].load() is not none) != is_loaded { continue }
    (ahead, done) = (driver.heading, F64(house.now - driver.step_began) / 5.0)
    center = middle_of(position.from).plus(F64(ahead.dx) * done, F64(ahead.dy) * done)
    found.push((center, Point { x: F64(ahead.dx), y: F64(ahead.dy) }))
  }

  found[..4].list()
}

test "robots are drawn between the squares that they hold, with their trails and their loads" {
  set_time_limit(2m)
  (tab, house) = (open_warehouse(), twin())
  for (center, ahead) in robots_under_way(house, false) {
    expect is_pale(color_on(tab, center.plus(ahead.y * 0.25, -ahead.x * 0.25)))
    (trail, beside) = (
      center.plus(-ahead.x * 0.7, -ahead.y * 0.7),
      center.plus(ahead.y * 0.45 - ahead.x * 0.7, ahead.x * 0.45 - ahead.y * 0.7),
    )
    expect color_on(tab, trail).g > color_on(tab, beside).g + 20
  }

  for (center, _) in robots_under_way(house, true) {
    expect not is_dark(color_on(tab, center.plus(0.37, 0.37)))
      and not is_dark(color_on(tab, center.plus(-0.37, -0.37)))
  }
}

fn has_desk(tab: BrowserTab, block: grid.Block) -> Bool {
  middle = middle_of_block(block)
  vest = color_on(tab, middle.plus(0.22, 0.48))
  is_pale(color_on(tab, middle.plus(0.4, 0.0))) and vest.g > 180 and vest.b < 120
}

test "each desk is drawn on its block, with a packer at it" {
  set_time_limit(2m)
  tab = open_warehouse()
  for desk in twin().desks {
    expect has_desk(tab, desk.block) and not has_desk(tab, desk.block + 1)
  }
}

test "close up, each good can be seen on its shelf or in its order" {
  set_time_limit(2m)
  (tab, house) = (open_warehouse(), twin(seconds_later: 20))
  tab.click("Zoom in")
  tab.click("Zoom in")
  watch(tab, 20s)

  // These are the parked shelves near the middle desk. A ring's middle is a hole, so rings are left
  // out.
  var seen = Set<Text>()
  for slot, contents in house.errands.stock.slots {
    spot = house.parking.homes[slot / 100] else continue
    is_carried = house.errands.of_robot.any(errand => errand.load() == slot / 100)
    is_in_view = (grid.column(spot) - 33).abs() <= 7 and (grid.row(spot) - 17).abs() <= 3
    if is_carried or not is_in_view or Int(house.errands.stock.labels[slot]) % 5 == 3 { continue }
    if contents is :stocked(_) and slot % 211 != 0 { continue }
    point =
      middle_of(spot).plus((F64(slot % 10) - 4.5) * 0.081, (F64(slot / 10 % 10) - 4.5) * 0.081)
    color = color_on(tab, point, zoom: 4.0)
    expect (is_dark(color), is_pale(color)) == (contents is :empty, contents is :promised(_, _))
    seen.add(if is_dark(color) { "gap" } else if is_pale(color) { "promised" } else { "stocked" })
  }

  // These are the orders along the top of that desk's left wall, and the row below.
  desk = house.desks[2]
  for index, cubby in desk.cubbies[..10] {
    order = cubby?.order else continue
    hole =
      middle_of_block(desk.block).plus(F64(index % 5 - 2) * 0.34 - 1.5, F64(index / 5 - 2) * 0.34)
    for k, line in house.errands.stock.lines_of(order) {
      color =
        color_on(tab, hole.plus((F64(k % 2) - 0.5) * 0.135, (F64(k / 2) - 0.5) * 0.135), zoom: 4.0)
      expect is_dark(color) == (line is :blank | :wanted(_))
      if line is :packed(_) and max(color.r, color.b) > 160 { seen.add("packed") }
    }
  }

  expect seen.size == 4
}

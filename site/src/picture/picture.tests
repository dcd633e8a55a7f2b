// What the page draws, against a twin of its warehouse.
import math { tau }
import shading
import test_tabs { BrowserTab, TestColor }
import ../viewer {
  Point, color_on, cubby_in, has_desk, is_close, is_cool, is_dark, is_pale, is_warm, line_in,
  middle_of, middle_of_block, open_warehouse, spots_with, twin, watch, watch_until,
}
import ../warehouse/desks { Cubby }
import ../warehouse/events { Event }
import ../warehouse/grid { Square }
import ../warehouse/warehouse { Warehouse }
import ./palette

with test_tabs

test "best sellers are warm, the worst are cool, and an empty spot is dark" {
  set_time_limit(20m)
  (tab, house) = (open_warehouse(), twin())
  for spot in spots_with(house, :coffee) { expect is_warm(color_on(tab, middle_of(spot))) }
  for spot in spots_with(house, :anchors) { expect is_cool(color_on(tab, middle_of(spot))) }

  empty = house.districts.open_spots.filter(
    spot => house.parking.tenants[spot] is none and house.fleet.traffic.robot_on(spot) is none
  )
  for spot in empty.last_items(4) { expect is_dark(color_on(tab, middle_of(spot))) }
}

test "after a couple of minutes the floor is warm round the desks, and cool far from them" {
  set_time_limit(20m)
  tab = open_warehouse()
  tab.click("Fast")
  watch(tab, 24s)
  near = grid.all_spots().filter(spot => grid.block_of(spot) is 49 | 71)
  far = grid.all_spots().filter(spot => grid.block_of(spot) is 5 | 115)
  (near_colors, far_colors) = (
    near.map(spot => color_on(tab, middle_of(spot))),
    far.map(spot => color_on(tab, middle_of(spot))),
  )
  expect near_colors.count(is_warm) >= 12 and near_colors.count(is_cool) <= 1
  expect far_colors.count(is_cool) >= 8 and far_colors.count(is_warm) <= 1

  // The concrete takes on the color of its district.
  (warm, cool) = (
    color_on(tab, middle_of_block(49).plus(2.52, 0.0)),
    color_on(tab, middle_of_block(5).plus(2.52, 0.0)),
  )
  expect warm.r > warm.b and cool.b > cool.r + 5
}

// The robots that are halfway along a straight step in an aisle, with or without a shelf.
fn robots_under_way(house: Warehouse, is_loaded: Bool) -> List<(Point, Point)> {
  var found = List<(Point, Point)>()
  for robot, position in house.fleet.traffic.positions {
    driver = house.fleet.drivers[robot]
    is_in_aisle = not grid.is_spot(position.from) and not grid.is_spot(position.to)
    if not is_in_aisle or not position.is_moving() or driver.heading != driver.last_heading {
      continue
    }

    if (house.errands.of_robot[robot].load() is not none) != is_loaded { continue }
    (ahead, done) = (driver.heading, F64(house.now - driver.step_began) / 5.0)
    center = middle_of(position.from).plus(F64(ahead.dx) * done, F64(ahead.dy) * done)
    found.push((center, Point { x: F64(ahead.dx), y: F64(ahead.dy) }))
  }

  found[..4].list()
}

test "robots are drawn between the squares that they hold, with their trails and their loads" {
  set_time_limit(20m)
  (tab, house) = (open_warehouse(), twin())
  for (center, ahead) in robots_under_way(house, false) {
    expect is_pale(color_on(tab, center.plus(ahead.y * 0.25, -ahead.x * 0.25)))
    (trail, beside) = (
      center.plus(-ahead.x * 0.7, -ahead.y * 0.7),
      center.plus(ahead.y * 0.45 - ahead.x * 0.7, ahead.x * 0.45 - ahead.y * 0.7),
    )
    expect color_on(tab, trail).g > color_on(tab, beside).g + 20
  }

  for (center, _) in robots_under_way(house, true) {
    expect not is_dark(color_on(tab, center.plus(0.37, 0.37)))
      and not is_dark(color_on(tab, center.plus(-0.37, -0.37)))
  }
}

test "each desk is drawn on its block, with a packer at it" {
  set_time_limit(20m)
  tab = open_warehouse()
  for desk in twin().desks {
    expect has_desk(tab, desk.block) and not has_desk(tab, desk.block + 1)
  }
}

// ## Close up

// The middle desk and its neighbors, at four times the size.
fn open_close_up() -> BrowserTab {
  tab = open_warehouse()
  tab.click("Zoom in")
  tab.click("Zoom in")
  tab
}

fn middle_events(house: Warehouse) -> List<Event> {
  house.events.filter(event => event.block == house.desks[2].block).into_list()
}

// Where the drone for this event has got to, and the angle that it flies at.
fn drone_of(event: Event, house: Warehouse) -> (Point, F64)? {
  :shipped(cubby) = event.what else return none
  (done, angle) =
    (F64(house.now - event.time) / 60.0, F64(shading.random(event.time * 50 + cubby)) * tau)
  distance = done * (1.0 + done) * 3.0
  (
    cubby_in(middle_of_block(event.block), cubby)
      .plus(angle.cos() * distance, angle.sin() * distance),
    angle,
  )
}

type Look = gap | promised | stocked | wanted | packed

// Some slots of the parked shelves near the middle desk, and the lines of its first ten orders,
// apart from any that a drone hides.
fn goods_in_view(house: Warehouse) -> List<(Point, Look)> {
  var goods = List<(Point, Look)>()
  for slot, contents in house.errands.stock.slots {
    spot = house.parking.homes[slot / 100] else continue
    is_in_view = (grid.column(spot) - 33).abs() <= 7 and (grid.row(spot) - 17).abs() <= 4
    if not is_in_view or house.errands.of_robot.has(:put_away(slot / 100)) { continue }

    // A ring has a hole in its middle, where this would look.
    if Int(house.errands.stock.labels[slot]) % 5 == 3 { continue }
    point =
      middle_of(spot).plus((F64(slot % 10) - 4.5) * 0.081, (F64(slot / 10 % 10) - 4.5) * 0.081)
    match contents {
      :empty => if slot % 3 == 0 { goods.push((point, :gap)) }
      :promised(_, _) => goods.push((point, :promised))
      :stocked(_) => if slot % 311 == 0 { goods.push((point, :stocked)) }
    }
  }

  for index, cubby in house.desks[2].cubbies[..10] {
    some(Cubby { order, ships_at: none }) = cubby else continue
    for k, line in house.errands.stock.lines_of(order) {
      point = line_in(middle_of_block(house.desks[2].block), index, k)
      if line is :wanted(_) { goods.push((point, :wanted)) }
      if line is :packed(_) { goods.push((point, :packed)) }
    }
  }

  drones = house.events.filter_map(event => drone_of(event, house)?.0)
  goods.filter(
    ((point, _)) => drones.all(
      drone => max((drone.x - point.x).abs(), (drone.y - point.y).abs()) > 0.5
    )
  )
}

test "close up, each good can be seen on its shelf or in its order" {
  set_time_limit(20m)
  tab = open_close_up()

  // It waits until no goods are in the air, and there's something of every look.
  house = watch_until(tab, later => {
    middle_events(later).all(event => event.what is :shipped(_) or later.now - event.time > 7)
      and Set.of(goods_in_view(later).map(((_, look)) => look)).size == Look.all.size
  })

  for (point, look) in goods_in_view(house) {
    color = color_on(tab, point, zoom: 4.0)
    expect is_dark(color) == (look is :gap | :wanted) and is_pale(color) == (look is :promised)
  }
}

test "picked goods fly to their orders, and drones take the parcels away" {
  set_time_limit(20m)
  tab = open_close_up()
  house = watch_until(tab, later => {
    middle_events(later).any(event => event.what is :shipped(_) and later.now - event.time == 28)
      and middle_events(later)
        .any(event => event.what is :packed(_, _, _, _) and later.now - event.time == 3)
  })

  desk = middle_of_block(house.desks[2].block)
  colors = palette.product_colors(house.demand.popularity)
  var tosses = 0, drones = 0
  for event in middle_events(house) {
    age = F64(house.now - event.time)
    match event.what {
      :packed(slot, dock, cubby, line) if age == 3.0 => {
        from =
          middle_of(dock).plus((F64(slot % 10) - 4.5) * 0.088, (F64(slot / 10 % 10) - 4.5) * 0.088)
        to = line_in(desk, cubby, line % 4)
        seen = color_on(
          tab,
          from.plus((to.x - from.x) * age / 7.0 + 0.03, (to.y - from.y) * age / 7.0 + 0.03),
          zoom: 4.0,
        )
        expect is_close(seen, colors[Int(house.errands.stock.labels[slot])])
        tosses += 1
      }
      :shipped(_) if age == 28.0 and drone_of(event, house) is some((hub, angle)) => {
        expect is_pale(color_on(tab, hub, zoom: 4.0))
        expect is_close(
          color_on(tab, hub.plus(angle.cos() * 0.08, angle.sin() * 0.08), zoom: 4.0),
          shading.rgb(0.55, 0.32, 0.13),
        )
        drones += 1
      }
      else => {}
    }
  }

  expect tosses > 0 and drones > 0
}

// ## The arrows

fn brightness(color: TestColor) -> Int { Int(color.r) + Int(color.g) + Int(color.b) }

// The squares of row 18, which runs east under the middle desk, that have no robot on or beside
// them.
fn clear_squares(house: Warehouse) -> List<Square> {
  List<Square>.filled_by(15, k => 18 * grid.width + 26 + k).filter(square => {
    not grid.is_crossing(square)
      and house.fleet.traffic.positions.all(position => grid.steps_between(position.to, square) > 1)
  })
}

test "the arrows on the floor point the way that robots go, and painted ones the way of the stroke" {
  set_time_limit(20m)
  (tab, house) = (open_warehouse(), twin())
  tab.click("Pause")
  tab.click("Zoom in")
  tab.click("Zoom in")
  watch(tab, 200ms)
  middle = middle_of(clear_squares(house)[0])

  // An arrowhead's wings trail behind its tip.
  (behind, ahead) = (
    color_on(tab, middle.plus(-0.055, 0.12), zoom: 4.0),
    color_on(tab, middle.plus(0.055, 0.12), zoom: 4.0),
  )
  expect brightness(behind) > brightness(ahead) + 25

  tab.click("Paint aisles")
  viewer.drag(tab, [Point { x: 41.5, y: 18.5 }, Point { x: 25.5, y: 18.5 }], zoom: 4.0)
  watch(tab, 200ms)
  steps = List.filled_by(20, k => F64(k) / 20.0 - 0.5)
  tip = steps.max_by(x => color_on(tab, middle.plus(x, 0.0), zoom: 4.0).g)
    else panic("there are steps")
  (east, west) = (
    color_on(tab, middle.plus(tip + 0.2, 0.18), zoom: 4.0),
    color_on(tab, middle.plus(tip - 0.2, 0.18), zoom: 4.0),
  )
  expect east.g > 200 and west.g < 150
}

test "while painting or rubbing out, the unpainted arrows can be read with the whole floor in view" {
  set_time_limit(20m)
  (tab, house) = (open_warehouse(), twin())
  middle = middle_of(clear_squares(house)[0])
  (wing, ahead) = (middle.plus(-0.06, 0.18), middle.plus(0.16, 0.24))
  tab.click("Pause")
  for tool in ["Paint aisles", "Rub out"] {
    tab.click(tool)
    watch(tab, 200ms)
    expect brightness(color_on(tab, wing)) > brightness(color_on(tab, ahead)) + 250

    tab.click("Move desks")
    watch(tab, 200ms)
    expect brightness(color_on(tab, wing)) < brightness(color_on(tab, ahead)) + 80
  }
}

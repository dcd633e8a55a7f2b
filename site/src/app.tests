import math { tau }
import shading
import test_tabs { BrowserTab, TestColor, css, open_tab, wait }
import ./picture/palette
import ./world
import ./viewer {
  Point, check_apart, color_on, colors_along_row, cubby_in, has_desk, has_no_green, is_close,
  is_cool, is_dark, is_green, is_pale, is_warm, line_in, listed, middle_of, middle_of_block,
  middle_of_crossing, open_warehouse, paint_row, press_all, saved_plan, twin, watch, watch_until,
}
import ./warehouse/audit
import ./warehouse/catalog { Product }
import ./warehouse/desks { Cubby }
import ./warehouse/events { Event }
import ./warehouse/grid { Square }
import ./spelling { seal, spell }
import ./warehouse/places { lane_from }
import ./warehouse/sample_plans { plain_text, with_paint }
import ./warehouse/warehouse { Warehouse }

with test_tabs

// The spots of a few full shelves that are mostly this product, and that no robot has been sent
// for.
fn spots_with(house: Warehouse, product: Product) -> List<Square> {
  var spots = List<Square>()
  for shelf, home in house.parking.homes {
    is_full =
      house.errands.stock.slots[shelf * 100..shelf * 100 + 100].all(slot => slot is :stocked(_))
    if house.errands.stock.labels[shelf * 100 + 50] != product or not is_full { continue }
    if house.errands.handlers[shelf] is none and home is some(spot) { spots.push(spot) }
  }

  spots[..4].list()
}

test "best sellers are warm, the worst are cool, and an empty spot is dark" {
  set_time_limit(20m)
  (tab, house) = (open_warehouse(), twin())
  for spot in spots_with(house, :coffee) { expect is_warm(color_on(tab, middle_of(spot))) }
  for spot in spots_with(house, :anchors) { expect is_cool(color_on(tab, middle_of(spot))) }

  empty = house.districts.open_spots.filter(
    spot => house.parking.tenants[spot] is none and house.fleet.traffic.robot_on(spot) is none
  )
  for spot in empty.last_items(4) { expect is_dark(color_on(tab, middle_of(spot))) }
}

test "the picture comes back after the GPU is lost" {
  set_time_limit(20m)
  tab = open_warehouse()
  tab.lose_gpu(missing_for: 1s)
  watch(tab, 3s)
  expect spots_with(twin(), :coffee).count(spot => is_warm(color_on(tab, middle_of(spot)))) >= 3
}

test "a browser that has no GPU is told so" {
  tab = open_tab("/")
  wait(100ms)
  expect tab.is_visible("This page needs WebGPU.")
}

// The robots that are halfway along a straight step in an aisle, with or without a shelf.
fn robots_under_way(house: Warehouse, is_loaded: Bool) -> List<(Point, Point)> {
  var found = List<(Point, Point)>()
  for robot, position in house.fleet.traffic.positions {
    driver = house.fleet.drivers[robot]
    is_in_aisle = not grid.is_spot(position.from) and not grid.is_spot(position.to)
    if not is_in_aisle or not position.is_moving() or driver.heading != driver.last_heading {
      continue
    }

    if (house.errands.of_robot[robot].load() is not none) != is_loaded { continue }
    (ahead, done) = (driver.heading, F64(house.now - driver.step_began) / 5.0)
    center = middle_of(position.from).plus(F64(ahead.dx) * done, F64(ahead.dy) * done)
    found.push((center, Point { x: F64(ahead.dx), y: F64(ahead.dy) }))
  }

  found[..4].list()
}

test "robots are drawn between the squares that they hold, with their trails and their loads" {
  set_time_limit(20m)
  (tab, house) = (open_warehouse(), twin())
  for (center, ahead) in robots_under_way(house, false) {
    expect is_pale(color_on(tab, center.plus(ahead.y * 0.25, -ahead.x * 0.25)))
    (trail, beside) = (
      center.plus(-ahead.x * 0.7, -ahead.y * 0.7),
      center.plus(ahead.y * 0.45 - ahead.x * 0.7, ahead.x * 0.45 - ahead.y * 0.7),
    )
    expect color_on(tab, trail).g > color_on(tab, beside).g + 20
  }

  for (center, _) in robots_under_way(house, true) {
    expect not is_dark(color_on(tab, center.plus(0.37, 0.37)))
      and not is_dark(color_on(tab, center.plus(-0.37, -0.37)))
  }
}

test "each desk is drawn on its block, with a packer at it" {
  set_time_limit(20m)
  tab = open_warehouse()
  for desk in twin().desks {
    expect has_desk(tab, desk.block) and not has_desk(tab, desk.block + 1)
  }
}

// The middle desk and its neighbors, at four times the size.
fn open_close_up() -> BrowserTab {
  tab = open_warehouse()
  tab.click("Zoom in")
  tab.click("Zoom in")
  tab
}

fn middle_events(house: Warehouse) -> List<Event> {
  house.events.filter(event => event.block == house.desks[2].block).into_list()
}

// Where the drone for this event has got to, and the angle that it flies at.
fn drone_of(event: Event, house: Warehouse) -> (Point, F64)? {
  :shipped(cubby) = event.what else return none
  (done, angle) =
    (F64(house.now - event.time) / 60.0, F64(shading.random(event.time * 50 + cubby)) * tau)
  distance = done * (1.0 + done) * 3.0
  (
    cubby_in(middle_of_block(event.block), cubby)
      .plus(angle.cos() * distance, angle.sin() * distance),
    angle,
  )
}

type Look = gap | promised | stocked | wanted | packed

// Some slots of the parked shelves near the middle desk, and the lines of its first ten orders,
// apart from any that a drone hides.
fn goods_in_view(house: Warehouse) -> List<(Point, Look)> {
  var goods = List<(Point, Look)>()
  for slot, contents in house.errands.stock.slots {
    spot = house.parking.homes[slot / 100] else continue
    is_in_view = (grid.column(spot) - 33).abs() <= 7 and (grid.row(spot) - 17).abs() <= 4
    if not is_in_view or house.errands.of_robot.has(:put_away(slot / 100)) { continue }

    // A ring has a hole in its middle, where this would look.
    if Int(house.errands.stock.labels[slot]) % 5 == 3 { continue }
    point =
      middle_of(spot).plus((F64(slot % 10) - 4.5) * 0.081, (F64(slot / 10 % 10) - 4.5) * 0.081)
    match contents {
      :empty => if slot % 3 == 0 { goods.push((point, :gap)) }
      :promised(_, _) => goods.push((point, :promised))
      :stocked(_) => if slot % 311 == 0 { goods.push((point, :stocked)) }
    }
  }

  for index, cubby in house.desks[2].cubbies[..10] {
    some(Cubby { order, ships_at: none }) = cubby else continue
    for k, line in house.errands.stock.lines_of(order) {
      point = line_in(middle_of_block(house.desks[2].block), index, k)
      if line is :wanted(_) { goods.push((point, :wanted)) }
      if line is :packed(_) { goods.push((point, :packed)) }
    }
  }

  drones = house.events.filter_map(event => drone_of(event, house)?.0)
  goods.filter(
    ((point, _)) => drones.all(
      drone => max((drone.x - point.x).abs(), (drone.y - point.y).abs()) > 0.5
    )
  )
}

test "close up, each good can be seen on its shelf or in its order" {
  set_time_limit(20m)
  tab = open_close_up()

  // It waits until no goods are in the air, and there's something of every look.
  house = watch_until(tab, later => {
    middle_events(later).all(event => event.what is :shipped(_) or later.now - event.time > 7)
      and Set.of(goods_in_view(later).map(((_, look)) => look)).size == Look.all.size
  })

  for (point, look) in goods_in_view(house) {
    color = color_on(tab, point, zoom: 4.0)
    expect is_dark(color) == (look is :gap | :wanted) and is_pale(color) == (look is :promised)
  }
}

test "picked goods fly to their orders, and drones take the parcels away" {
  set_time_limit(20m)
  tab = open_close_up()
  house = watch_until(tab, later => {
    middle_events(later).any(event => event.what is :shipped(_) and later.now - event.time == 28)
      and middle_events(later)
        .any(event => event.what is :packed(_, _, _, _) and later.now - event.time == 3)
  })

  desk = middle_of_block(house.desks[2].block)
  colors = palette.product_colors(house.demand.popularity)
  var tosses = 0, drones = 0
  for event in middle_events(house) {
    age = F64(house.now - event.time)
    match event.what {
      :packed(slot, dock, cubby, line) if age == 3.0 => {
        from =
          middle_of(dock).plus((F64(slot % 10) - 4.5) * 0.088, (F64(slot / 10 % 10) - 4.5) * 0.088)
        to = line_in(desk, cubby, line % 4)
        seen = color_on(
          tab,
          from.plus((to.x - from.x) * age / 7.0 + 0.03, (to.y - from.y) * age / 7.0 + 0.03),
          zoom: 4.0,
        )
        expect is_close(seen, colors[Int(house.errands.stock.labels[slot])])
        tosses += 1
      }
      :shipped(_) if age == 28.0 and drone_of(event, house) is some((hub, angle)) => {
        expect is_pale(color_on(tab, hub, zoom: 4.0))
        expect is_close(
          color_on(tab, hub.plus(angle.cos() * 0.08, angle.sin() * 0.08), zoom: 4.0),
          shading.rgb(0.55, 0.32, 0.13),
        )
        drones += 1
      }
      else => {}
    }
  }

  expect tosses > 0 and drones > 0
}

test "the figures are the warehouse's own, and stand still while it's paused" {
  set_time_limit(20m)
  tab = open_warehouse()
  house = watch_until(tab, later => later.now == 900)
  tab.click("Pause")
  wait(2s)

  gaps = house.errands.stock.slots.count(slot => slot is :empty)
  visits = house.trips.filter(trip => trip.orders_served > 0).map(trip => F64(trip.orders_served))
  expect tab.texts(css(".figures dd")) == [
    "{(house.districts.tidiness(house.parking) * 100.0).floor().to_fixed(0)}%",
    (house.orders.shipped_count * 2).with_commas(),
    (visits.sum() / F64(visits.size)).to_fixed(1),
    "{(100_000 - gaps).with_commas()} + {gaps.with_commas()}",
  ]
}

test "after a couple of minutes the floor is warm round the desks, and cool far from them" {
  set_time_limit(20m)
  tab = open_warehouse()
  tab.click("Fast")
  watch(tab, 24s)
  near = grid.all_spots().filter(spot => grid.block_of(spot) is 49 | 71)
  far = grid.all_spots().filter(spot => grid.block_of(spot) is 5 | 115)
  (near_colors, far_colors) = (
    near.map(spot => color_on(tab, middle_of(spot))),
    far.map(spot => color_on(tab, middle_of(spot))),
  )
  expect near_colors.count(is_warm) >= 12 and near_colors.count(is_cool) <= 1
  expect far_colors.count(is_cool) >= 8 and far_colors.count(is_warm) <= 1

  // The concrete takes on the color of its district.
  (warm, cool) = (
    color_on(tab, middle_of_block(49).plus(2.52, 0.0)),
    color_on(tab, middle_of_block(5).plus(2.52, 0.0)),
  )
  expect warm.r > warm.b and cool.b > cool.r + 5
}

test "a craze is announced, and turns a cool product's goods bright" {
  set_time_limit(20m)
  (tab, house) = (open_warehouse(), twin())
  tab.click("Anchors")
  tab.hover(css("h1"))
  wait(1s)
  expect tab.is_visible("Suddenly everyone wants anchors.")
  expect tab.attribute("Anchors", "aria-pressed") == "true"
    and tab.attribute("Drums", "aria-pressed") == "false"

  watch(tab, 19s)
  var crazed = house
  crazed.start_craze(:anchors)
  audit.run_for(edit crazed, 20)
  for spot in spots_with(crazed, :anchors) {
    color = color_on(tab, middle_of(spot))
    expect color.r > 170 and color.g > 130
  }

  tab.click("Anchors")
  wait(1s)
  expect tab.attribute("Anchors", "aria-pressed") == "false"
}

test "left alone, the page announces a craze for anchors at 210 seconds, which lasts for 75" {
  set_time_limit(20m)
  tab = open_warehouse()
  tab.click("Fast")
  tab.set_frame_rate(4)

  // The warehouse has run for 12 seconds, and each of the viewer's is now five more.
  wait(39s)
  expect tab.count(css(".toast, .products [aria-pressed=true]")) == 0
  wait(1s)
  expect tab.is_visible("Suddenly everyone wants anchors.")
  expect tab.attribute("Anchors", "aria-pressed") == "true"
  wait(14s)
  expect tab.attribute("Anchors", "aria-pressed") == "true"
  wait(1s)
  expect tab.attribute("Anchors", "aria-pressed") == "false"
}

test "pointing at a product's button dims the others, and a tap on its shelf starts a craze" {
  set_time_limit(20m)
  (tab, house) = (open_warehouse(), twin())
  tab.hover("Tents")
  watch(tab, 200ms)
  (tents, coffee) =
    (middle_of(spots_with(house, :tents)[0]), middle_of(spots_with(house, :coffee)[0]))
  expect is_cool(color_on(tab, tents)) and is_dark(color_on(tab, coffee))

  viewer.drag(tab, [tents])
  watch(tab, 1s)
  expect tab.is_visible("Suddenly everyone wants tents.") and is_warm(color_on(tab, coffee))
}

fn is_hazard_striped(tab: BrowserTab, block: grid.Block) -> Bool {
  border = List.filled_by(8, k => color_on(tab, middle_of_block(block).plus(F64(k) * 0.1, -1.12)))
  border.any(color => color.r > 220 and color.g > 190 and color.b < 90) and border.any(is_dark)
}

test "a dragged desk marks its new block, and stands there once that's cleared" {
  set_time_limit(20m)
  tab = open_warehouse()
  viewer.hold(tab, [middle_of_block(60), middle_of_block(23)])
  watch(tab, 200ms)
  outline = color_on(tab, middle_of_block(23).plus(1.5, -1.12))
  expect outline.r > 200 and outline.g < 90

  tab.pointer_up()
  watch(tab, 200ms)
  expect tab.is_visible("Another desk has that block.") and not is_hazard_striped(tab, 23)

  viewer.drag(tab, [middle_of_block(60), middle_of_block(16)])
  watch(tab, 200ms)
  expect is_hazard_striped(tab, 16) and has_desk(tab, 60) and not has_desk(tab, 16)

  tab.click("Fast")
  watch(tab, 5s)
  expect has_desk(tab, 16) and not has_desk(tab, 60) and not is_hazard_striped(tab, 16)
}

test "a stroke paints the aisle under it, until the paint is cleared" {
  set_time_limit(20m)
  tab = open_warehouse()
  expect tab.is_disabled("Clear the paint")
  tab.click("Paint aisles")
  viewer.drag(tab, [Point { x: 24.0, y: 12.5 }, Point { x: 12.0, y: 12.5 }])
  watch(tab, 1s)
  expect colors_along_row(tab, 4).count(is_green) >= 8
    and colors_along_row(tab, 5).all(has_no_green)

  tab.click("Clear the paint")
  watch(tab, 200ms)
  expect colors_along_row(tab, 4).all(has_no_green)
}

test "two strokes into one corner are refused, with the reason" {
  set_time_limit(20m)
  tab = open_warehouse()
  tab.click("Paint aisles")
  viewer.drag(tab, [Point { x: 6.5, y: 0.5 }, Point { x: 0.5, y: 0.5 }])
  wait(200ms)
  expect not tab.is_visible("That would make a dead end.")
  viewer.drag(tab, [Point { x: 0.5, y: 3.5 }, Point { x: 0.5, y: 0.5 }])
  wait(200ms)
  expect tab.is_visible("That would make a dead end.")
}

test "a stroke is judged a lane at a time, so a painted corner only reverses once a lane is rubbed" {
  set_time_limit(20m)
  tab = open_warehouse()
  corner = [(1, 0), (0, 0), (0, 1)].map(middle_of_crossing).list()
  press_all(tab, ["1", "p"])
  viewer.drag(tab, corner)
  viewer.drag(tab, corner.reversed())
  wait(500ms)
  expect tab.is_visible("That would make a dead end.")
  expect saved_plan(tab)
    == seal(spell(with_paint([lane_from(1, 0, :west), lane_from(0, 0, :south)])))

  tab.click("Rub out")
  viewer.drag(tab, [middle_of(3)])
  tab.click("Paint aisles")
  viewer.drag(tab, corner.reversed())
  wait(500ms)
  expect tab.is_visible("2 of 40 lanes")
    and saved_plan(tab) == seal(plain_text.replace(":en", ":EN"))
}

test "a click that should be a drag, or a grab at no desk, only gets a hint" {
  set_time_limit(20m)
  tab = open_warehouse()
  viewer.drag(tab, [middle_of_block(60)])
  wait(500ms)
  expect tab.is_visible("Drag a desk to move it.")

  tab.click("Paint aisles")
  viewer.drag(tab, [middle_of(3)])
  wait(500ms)
  expect tab.is_visible("Drag along an aisle, the way that robots should go.")

  press_all(tab, ["m", "shift+up", "shift+right", "g"])
  expect tab.is_visible("Put the marker on a desk to grab it.")
  expect saved_plan(tab) == seal(plain_text)
    and tab.count(css(".products [aria-pressed=true]")) == 0
}

test "a ride centers on a robot, rings it and says what it's doing, until the viewer leaves" {
  set_time_limit(20m)
  (tab, house) = (open_warehouse(), twin())
  robot = world.choose_robot(house, 17 * grid.width + 33)
  tab.click("Pause")
  tab.click("Ride along")
  watch(tab, 4s)
  expect tab.texts(css(".caption")) == [world.ride_caption(house, robot)]

  // The canvas is twelve squares high by now.
  box = tab.bounding_box(css("canvas"))
  for (x, y) in [(0.566, 0.566), (-0.566, 0.566), (0.566, -0.566), (-0.566, -0.566)] {
    expect is_pale(
      tab.color_at(
        css("canvas"),
        box.width / 2.0 + x * box.height / 12.0,
        box.height * (0.5 + y / 12.0),
      )
    )
  }

  // Its route is dotted, starting from the square after the one that it's entering.
  (position, driver) = (house.fleet.traffic.positions[robot], house.fleet.drivers[robot])
  left = if position.is_moving() { F64(driver.step_ends - house.now) / 5.0 } else { 0.0 }
  next = driver.route.last() else panic("it has some way to go")
  (across, down) =
    (F64(driver.heading.dx) * left + F64(next.dx), F64(driver.heading.dy) * left + F64(next.dy))
  expect is_pale(
    tab.color_at(
      css("canvas"),
      box.width / 2.0 + across * box.height / 12.0,
      box.height * (0.5 + down / 12.0),
    )
  )

  tab.click("Ride along")
  watch(tab, 1s)
  expect tab.count(css(".caption")) == 0 and has_desk(tab, 60)
}

test "the help sheet opens and closes, and the keys that it lists work" {
  tab = open_tab("/")
  tab.press("?")
  expect tab.is_visible("How it works") and tab.is_visible("Run or abandon a shift")
  expect tab.texts(css("dialog p b")) == ["Run a shift", "The result", "Your best five plans"]
  expect tab.texts(css("dialog li b")).has("Rub out")
  expect tab.has_text(css("dialog"), "a painted lane with the eraser")
  expect tab.has_text(css("dialog"), "the way that it runs gives between 93 less and 52 more.")
  tab.click("Back to the floor")
  expect not tab.is_visible("How it works")

  tab.press("p")
  tab.press("4")
  expect tab.texts(css("button[aria-pressed=true]")).has("Paint aisles")
  expect tab.attribute("Fast", "aria-pressed") == "true"
}

test "the controls fit a phone, and leave most of it for the floor" {
  set_time_limit(20m)
  tab = open_warehouse()
  tab.resize(390, 800)
  expect tab.bounding_box(css("canvas")).height > 560.0
  check_apart(tab, "footer > .row, .products, .figures", 390, 800)
}

fn brightness(color: TestColor) -> Int { Int(color.r) + Int(color.g) + Int(color.b) }

// The squares of row 18, which runs east under the middle desk, that have no robot on or beside
// them.
fn clear_squares(house: Warehouse) -> List<Square> {
  List<Square>.filled_by(15, k => 18 * grid.width + 26 + k).filter(square => {
    not grid.is_crossing(square)
      and house.fleet.traffic.positions.all(position => grid.steps_between(position.to, square) > 1)
  })
}

test "the arrows on the floor point the way that robots go, and painted ones the way of the stroke" {
  set_time_limit(20m)
  (tab, house) = (open_warehouse(), twin())
  tab.click("Pause")
  tab.click("Zoom in")
  tab.click("Zoom in")
  watch(tab, 200ms)
  middle = middle_of(clear_squares(house)[0])

  // An arrowhead's wings trail behind its tip.
  (behind, ahead) = (
    color_on(tab, middle.plus(-0.055, 0.12), zoom: 4.0),
    color_on(tab, middle.plus(0.055, 0.12), zoom: 4.0),
  )
  expect brightness(behind) > brightness(ahead) + 25

  tab.click("Paint aisles")
  viewer.drag(tab, [Point { x: 41.5, y: 18.5 }, Point { x: 25.5, y: 18.5 }], zoom: 4.0)
  watch(tab, 200ms)
  steps = List.filled_by(20, k => F64(k) / 20.0 - 0.5)
  tip = steps.max_by(x => color_on(tab, middle.plus(x, 0.0), zoom: 4.0).g)
    else panic("there are steps")
  (east, west) = (
    color_on(tab, middle.plus(tip + 0.2, 0.18), zoom: 4.0),
    color_on(tab, middle.plus(tip - 0.2, 0.18), zoom: 4.0),
  )
  expect east.g > 200 and west.g < 150
}

test "while painting or rubbing out, the unpainted arrows can be read with the whole floor in view" {
  set_time_limit(20m)
  (tab, house) = (open_warehouse(), twin())
  middle = middle_of(clear_squares(house)[0])
  (wing, ahead) = (middle.plus(-0.06, 0.18), middle.plus(0.16, 0.24))
  tab.click("Pause")
  for tool in ["Paint aisles", "Rub out"] {
    tab.click(tool)
    watch(tab, 200ms)
    expect brightness(color_on(tab, wing)) > brightness(color_on(tab, ahead)) + 250

    tab.click("Move desks")
    watch(tab, 200ms)
    expect brightness(color_on(tab, wing)) < brightness(color_on(tab, ahead)) + 80
  }
}

test "a drag on the floor pans, and the wheel zooms back out" {
  set_time_limit(20m)
  tab = open_warehouse()
  tab.click("Pause")
  tab.click("Zoom in")

  // This brings the desk at the bottom left into view.
  start = Point { x: 21.0, y: 21.5 }
  viewer.drag(tab, [start, start.plus(12.0, -8.0)], zoom: 2.0)
  watch(tab, 200ms)
  shifted = middle_of_block(90).plus(12.0, -8.0)
  expect is_pale(color_on(tab, shifted.plus(0.4, 0.0), zoom: 2.0))
    and not is_pale(color_on(tab, middle_of_block(60).plus(0.4, 0.0), zoom: 2.0))

  for _ in 0..8 { tab.scroll_by(css("canvas"), 0.0, 120.0) }
  watch(tab, 1s)
  expect has_desk(tab, 60) and tab.is_disabled("Zoom out")
}

test "the keyboard alone can paint an aisle and move a desk" {
  set_time_limit(20m)
  tab = open_warehouse()

  // The marker appears on the middle desk, and goes half a block at a time until it holds
  // something.
  for key in ["shift+up", "g", "shift+up", "shift+right", "g"] { tab.press(key) }
  watch(tab, 200ms)
  expect is_hazard_striped(tab, 50)

  for key in ["p", "shift+up"] + List.filled(5, "shift+left") { tab.press(key) }
  for key in ["g", "shift+left", "shift+left", "g"] { tab.press(key) }
  watch(tab, 1s)
  expect colors_along_row(tab, 4).count(is_green) >= 8
    and colors_along_row(tab, 5).all(has_no_green)

  ring = [-0.636, 0.636].map(offset => Point { x: 12.5 + offset, y: 12.5 + offset })
  expect ring.all(point => is_pale(color_on(tab, point)))
  tab.press("escape")
  watch(tab, 200ms)
  expect not ring.any(point => is_pale(color_on(tab, point)))
}

test "Tab reaches everything that has a tip for the mouse, and shows the tip" {
  set_time_limit(20m)
  tab = open_warehouse()
  tab.press("1")
  var tips = Set<Text>()
  for _ in 0..45 {
    tab.press("tab")
    wait(400ms)
    for tip in tab.texts(test_tabs.role(:tooltip)) { tips.add(tip) }
  }

  expect tips.size == tab.count(css("[data-tip]:not(:disabled)"))
}

test "tabbing to a product dims the others, but a finger on it doesn't leave them dim" {
  set_time_limit(20m)
  (tab, house) = (open_warehouse(), twin())
  (tents, coffee) =
    (middle_of(spots_with(house, :tents)[0]), middle_of(spots_with(house, :coffee)[0]))
  tab.press("1")
  tab.press_in("Hammers", "tab")
  watch(tab, 200ms)
  expect is_cool(color_on(tab, tents)) and is_dark(color_on(tab, coffee))

  tab.tap("Drums")
  watch(tab, 200ms)
  expect is_cool(color_on(tab, tents)) and is_warm(color_on(tab, coffee))
}

test "the help sheet opens at its top in a short window, and Escape closes it" {
  set_time_limit(20m)
  tab = open_tab("/")
  tab.resize(1100, 600)
  tab.press("?")
  wait(1s)
  expect tab.bounding_box(css("dialog h2")).y > tab.bounding_box(css("dialog")).y
  tab.press("escape")
  expect not tab.is_visible("How it works")
}

test "the zoom buttons cover neither the floor nor the heading, in a window of any shape" {
  set_time_limit(20m)
  tab = open_tab("/")
  for (width, height) in [
    (1100, 700), (1920, 1080), (700, 500), (844, 390), (390, 800), (320, 568),
  ] {
    tab.resize(width, height)
    expect ["Zoom in", "Zoom out", "Show all"].map(button => tab.bounding_box(button)).list()
      == tab.bounding_boxes(css(".zoom button"))
    check_apart(tab, ".zoom button, canvas, h1, .figures, .products, footer > .row", width, height)
  }
}

test "S unpauses and starts a shift, which counts down until the same button abandons it" {
  set_time_limit(20m)
  tab = open_warehouse()
  expect tab.is_visible("0 of 40 lanes") and tab.count(css(".countdown")) == 0
  tab.click("Pause")
  tab.key_down("s")
  tab.key_repeat("s")
  tab.key_up("s")
  wait(100ms)
  expect tab.texts(css(".countdown")) == ["3:00 left, 0 shipped"]
  expect tab.attribute("Normal", "aria-pressed") == "true"

  wait(20900ms)
  tab.click("Pause")
  tab.click("Coffee")
  wait(1s)
  var house = Warehouse(1)
  audit.run_for(edit house, 21)
  expect tab.texts(css(".countdown")) == ["2:39 left, {house.orders.shipped_count} shipped"]
  expect tab.is_visible("The plan and the crazes can't be changed during a shift.")

  tab.click("Abandon the shift")
  wait(100ms)
  expect tab.is_visible("Run a shift") and tab.count(css(".countdown")) == 0
}

test "a shift stays on Slow, and a reload abandons it" {
  set_time_limit(20m)
  tab = open_warehouse()
  tab.set_frame_rate(4)
  tab.press("2")
  tab.press("s")
  wait(52s)
  expect tab.attribute("Slow", "aria-pressed") == "true"
  expect tab.texts(css(".countdown b:first-child")) == ["2:50"]

  tab.reload()
  wait(1s)
  expect tab.count(css(".countdown")) == 0 and tab.attribute("Normal", "aria-pressed") == "true"
  expect tab.is_disabled("Result") and listed(tab) == ["Plain floor: 3,253"]
}

test "the painted lanes are counted, and a shift with too many is refused" {
  set_time_limit(20m)
  tab = open_warehouse()
  tab.click("Pause")
  for row in 0..4 { paint_row(tab, row) }
  tab.click("Run a shift")
  wait(1s)
  expect tab.is_visible("44 of 40 lanes") and tab.attribute("Pause", "aria-pressed") == "true"
  expect tab.is_visible("A shift allows 40 painted lanes, and this plan has 4 too many.")
}

test "a shift's countdown and controls fit a window of any shape" {
  set_time_limit(20m)
  tab = open_warehouse()
  tab.click("Fast")
  tab.click("Run a shift")
  wait(14s)
  for (width, height) in [
    (1250, 700), (1060, 700), (700, 500), (844, 390), (390, 800), (320, 568),
  ] {
    tab.resize(width, height)
    check_apart(tab, ".countdown, .figures, canvas, .lanes, main > footer button", width, height)
  }
}

test "the three tools share a line with the speeds, on a phone and when they have their words" {
  set_time_limit(20m)
  tab = open_warehouse()
  tab.click("Run a shift")
  wait(500ms)
  for width in [360, 390, 844, 1090, 1091] {
    tab.resize(width, 700)
    expect tab.bounding_box("Rub out").y == tab.bounding_box("Fast").y
  }
}

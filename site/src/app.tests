import test_tabs { BrowserTab, css, open_tab, wait }
import ./spelling { seal, spell }
import ./viewer {
  Point, color_on, colors_along_row, has_desk, has_no_green, is_dark, is_green, is_pale, is_warm,
  listed, middle_of, middle_of_block, middle_of_crossing, open_warehouse, paint_row, press_all,
  saved_plan, spots_with, twin, watch,
}
import ./warehouse/audit
import ./warehouse/grid
import ./warehouse/places { lane_from }
import ./warehouse/sample_plans { plain_text, with_paint }
import ./warehouse/warehouse { Warehouse }
import ./world

with test_tabs

test "the picture comes back after the GPU is lost" {
  set_time_limit(20m)
  tab = open_warehouse()
  tab.lose_gpu(missing_for: 1s)
  watch(tab, 3s)
  expect spots_with(twin(), :coffee).count(spot => is_warm(color_on(tab, middle_of(spot)))) >= 3
}

test "a browser that has no GPU is told so" {
  tab = open_tab("/")
  wait(100ms)
  expect tab.is_visible("This page needs WebGPU.")
}

fn is_hazard_striped(tab: BrowserTab, block: grid.Block) -> Bool {
  border = List.filled_by(8, k => color_on(tab, middle_of_block(block).plus(F64(k) * 0.1, -1.12)))
  border.any(color => color.r > 220 and color.g > 190 and color.b < 90) and border.any(is_dark)
}

test "a dragged desk marks its new block, and stands there once that's cleared" {
  set_time_limit(20m)
  tab = open_warehouse()
  viewer.hold(tab, [middle_of_block(60), middle_of_block(23)])
  watch(tab, 200ms)
  outline = color_on(tab, middle_of_block(23).plus(1.5, -1.12))
  expect outline.r > 200 and outline.g < 90

  tab.pointer_up()
  watch(tab, 200ms)
  expect tab.is_visible("Another desk has that block.") and not is_hazard_striped(tab, 23)

  viewer.drag(tab, [middle_of_block(60), middle_of_block(16)])
  watch(tab, 200ms)
  expect is_hazard_striped(tab, 16) and has_desk(tab, 60) and not has_desk(tab, 16)

  tab.click("Fast")
  watch(tab, 5s)
  expect has_desk(tab, 16) and not has_desk(tab, 60) and not is_hazard_striped(tab, 16)
}

test "a stroke paints the aisle under it, until the paint is cleared" {
  set_time_limit(20m)
  tab = open_warehouse()
  expect tab.is_disabled("Clear the paint")
  tab.click("Paint aisles")
  viewer.drag(tab, [Point { x: 24.0, y: 12.5 }, Point { x: 12.0, y: 12.5 }])
  watch(tab, 1s)
  expect colors_along_row(tab, 4).count(is_green) >= 8
    and colors_along_row(tab, 5).all(has_no_green)

  tab.click("Clear the paint")
  watch(tab, 200ms)
  expect colors_along_row(tab, 4).all(has_no_green)
}

test "two strokes into one corner are refused, with the reason" {
  set_time_limit(20m)
  tab = open_warehouse()
  tab.click("Paint aisles")
  viewer.drag(tab, [Point { x: 6.5, y: 0.5 }, Point { x: 0.5, y: 0.5 }])
  wait(200ms)
  expect not tab.is_visible("That would make a dead end.")
  viewer.drag(tab, [Point { x: 0.5, y: 3.5 }, Point { x: 0.5, y: 0.5 }])
  wait(200ms)
  expect tab.is_visible("That would make a dead end.")
}

test "a stroke is judged a lane at a time, so a painted corner only reverses once a lane is rubbed" {
  set_time_limit(20m)
  tab = open_warehouse()
  corner = [(1, 0), (0, 0), (0, 1)].map(middle_of_crossing).list()
  press_all(tab, ["1", "p"])
  viewer.drag(tab, corner)
  viewer.drag(tab, corner.reversed())
  wait(500ms)
  expect tab.is_visible("That would make a dead end.")
  expect saved_plan(tab)
    == seal(spell(with_paint([lane_from(1, 0, :west), lane_from(0, 0, :south)])))

  tab.click("Rub out")
  viewer.drag(tab, [middle_of(3)])
  tab.click("Paint aisles")
  viewer.drag(tab, corner.reversed())
  wait(500ms)
  expect tab.is_visible("2 of 40 lanes")
    and saved_plan(tab) == seal(plain_text.replace(":en", ":EN"))
}

test "a click that should be a drag, or a grab at no desk, only gets a hint" {
  set_time_limit(20m)
  tab = open_warehouse()
  viewer.drag(tab, [middle_of_block(60)])
  wait(500ms)
  expect tab.is_visible("Drag a desk to move it.")

  tab.click("Paint aisles")
  viewer.drag(tab, [middle_of(3)])
  wait(500ms)
  expect tab.is_visible("Drag along an aisle, the way that robots should go.")

  press_all(tab, ["m", "shift+up", "shift+right", "g"])
  expect tab.is_visible("Put the marker on a desk to grab it.")
  expect saved_plan(tab) == seal(plain_text)
    and tab.count(css(".products [aria-pressed=true]")) == 0
}

test "a ride centers on a robot, rings it and says what it's doing, until the viewer leaves" {
  set_time_limit(20m)
  (tab, house) = (open_warehouse(), twin())
  robot = world.choose_robot(house, 17 * grid.width + 33)
  tab.click("Pause")
  tab.click("Ride along")
  watch(tab, 4s)
  expect tab.texts(css(".caption")) == [world.ride_caption(house, robot)]

  // The canvas is twelve squares high by now.
  box = tab.bounding_box(css("canvas"))
  for (x, y) in [(0.566, 0.566), (-0.566, 0.566), (0.566, -0.566), (-0.566, -0.566)] {
    expect is_pale(
      tab.color_at(
        css("canvas"),
        box.width / 2.0 + x * box.height / 12.0,
        box.height * (0.5 + y / 12.0),
      )
    )
  }

  // Its route is dotted, starting from the square after the one that it's entering.
  (position, driver) = (house.fleet.traffic.positions[robot], house.fleet.drivers[robot])
  left = if position.is_moving() { F64(driver.step_ends - house.now) / 5.0 } else { 0.0 }
  next = driver.route.last() else panic("it has some way to go")
  (across, down) =
    (F64(driver.heading.dx) * left + F64(next.dx), F64(driver.heading.dy) * left + F64(next.dy))
  expect is_pale(
    tab.color_at(
      css("canvas"),
      box.width / 2.0 + across * box.height / 12.0,
      box.height * (0.5 + down / 12.0),
    )
  )

  tab.click("Ride along")
  watch(tab, 1s)
  expect tab.count(css(".caption")) == 0 and has_desk(tab, 60)
}

test "the keyboard alone can paint an aisle and move a desk" {
  set_time_limit(20m)
  tab = open_warehouse()

  // The marker appears on the middle desk, and goes half a block at a time until it holds
  // something.
  for key in ["shift+up", "g", "shift+up", "shift+right", "g"] { tab.press(key) }
  watch(tab, 200ms)
  expect is_hazard_striped(tab, 50)

  for key in ["p", "shift+up"] + List.filled(5, "shift+left") { tab.press(key) }
  for key in ["g", "shift+left", "shift+left", "g"] { tab.press(key) }
  watch(tab, 1s)
  expect colors_along_row(tab, 4).count(is_green) >= 8
    and colors_along_row(tab, 5).all(has_no_green)

  ring = [-0.636, 0.636].map(offset => Point { x: 12.5 + offset, y: 12.5 + offset })
  expect ring.all(point => is_pale(color_on(tab, point)))
  tab.press("escape")
  watch(tab, 200ms)
  expect not ring.any(point => is_pale(color_on(tab, point)))
}

test "S unpauses and starts a shift, which counts down until the same button abandons it" {
  set_time_limit(20m)
  tab = open_warehouse()
  expect tab.is_visible("0 of 40 lanes") and tab.count(css(".countdown")) == 0
  tab.click("Pause")
  tab.key_down("s")
  tab.key_repeat("s")
  tab.key_up("s")
  wait(100ms)
  expect tab.texts(css(".countdown")) == ["3:00 left, 0 shipped"]
  expect tab.attribute("Normal", "aria-pressed") == "true"

  wait(20900ms)
  tab.click("Pause")
  tab.click("Coffee")
  wait(1s)
  var house = Warehouse(1)
  audit.run_for(edit house, 21)
  expect tab.texts(css(".countdown")) == ["2:39 left, {house.orders.shipped_count} shipped"]
  expect tab.is_visible("The plan and the crazes can't be changed during a shift.")

  tab.click("Abandon the shift")
  wait(100ms)
  expect tab.is_visible("Run a shift") and tab.count(css(".countdown")) == 0
}

test "a shift stays on Slow, and a reload abandons it" {
  set_time_limit(20m)
  tab = open_warehouse()
  tab.set_frame_rate(4)
  tab.press("2")
  tab.press("s")
  wait(52s)
  expect tab.attribute("Slow", "aria-pressed") == "true"
  expect tab.texts(css(".countdown b:first-child")) == ["2:50"]

  tab.reload()
  wait(1s)
  expect tab.count(css(".countdown")) == 0 and tab.attribute("Normal", "aria-pressed") == "true"
  expect tab.is_disabled("Result") and listed(tab) == ["Plain floor: 3,253"]
}

test "the painted lanes are counted, and a shift with too many is refused" {
  set_time_limit(20m)
  tab = open_warehouse()
  tab.click("Pause")
  for row in 0..4 { paint_row(tab, row) }
  tab.click("Run a shift")
  wait(1s)
  expect tab.is_visible("44 of 40 lanes") and tab.attribute("Pause", "aria-pressed") == "true"
  expect tab.is_visible("A shift allows 40 painted lanes, and this plan has 4 too many.")
}

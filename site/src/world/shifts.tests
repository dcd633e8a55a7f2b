import random
import test_tabs { css, wait }
import ../viewer { listed, open_warehouse, paint_row, press_all }
import ../warehouse/audit
import ../warehouse/sample_plans {
  corner_blocks, round_the_desks, top_rows, with_desks_on, with_paint,
}
import ../warehouse/shift { outcome_of }

const refusal = "The plan and the crazes can't be changed during a shift."

test "a shift goes the same after a craze, with a pause, a ride and every change refused" {
  var world = open_world()
  world.handle(:toggle_craze(:coffee))
  world.advance(120.0, 1.0)
  world.handle(:toggle_shift)
  expect world.crazes() == []
    and world.report().shift == ShiftReport { seconds_left: 180, shipped: 0 }

  world.advance(14.0, 5.0)
  world.advance(9.0, 0.0)
  world.drag(:move, [60, 16].map(shapes.center_of_block))
  expect world.take_notices() == [refusal]
  world.drag(:paint, [vec2(24, 12.5), vec2(12, 12.5)])
  expect world.take_notices() == [refusal]
  world.click(world.drawn_shelves()[0].center)
  expect world.take_notices() == [refusal]

  world.handle(:move_marker(:east))
  for input in [
    Input.toggle_craze(:anchors),
    :toggle_craze(:tents),
    :clear_paint,
    :use_marker(:move),
    :use_marker(:paint),
    :choose_plan(with_desks_on(corner_blocks)),
  ] {
    world.handle(input)
    expect world.take_notices() == [refusal] and world.crazes() == [Product.anchors]
  }

  world.handle(:toggle_ride)
  expect world.finish_shift() == outcome_of(Plan.plain()) and world.report().ride is not none

  // It runs on in free play.
  world.handle(:toggle_craze(:tents))
  world.advance(1.0, 1.0)
  expect world.house.now > 5400
    and world.crazes() == [Product.tents]
    and world.take_outcome() is none
}

test "rubbing out is refused during a shift, by a click, a stroke or the keys" {
  var world = open_world(with_paint(round_the_desks()))
  world.handle(:toggle_shift)
  world.click(vec2(33.5, 15.5), :rub)
  expect world.take_notices() == [refusal]
  world.stroke(:rub, [(5, 5), (6, 5)])
  expect world.take_notices() == [refusal]
  world.drag_by_keys(:rub, [(5, 5), (6, 5)].map(point_of))
  expect world.take_notices() == [refusal]
  expect world.plan() == with_paint(round_the_desks()) and world.finish_shift().score == 3458
}

test "no jumble of inputs, speeds and frame rates changes how a shift goes" {
  set_time_limit(5m)
  var world = open_world(), rng = random.new(each(0..6))
  for _ in 0..rng.below(200) {
    if world.report().painted_count < 15 { world.handle(world.draw_input(edit rng)) }
    world.advance(rng.float() / 4.0, 1.0)
  }

  plan = world.house.plan()
  world.handle(:toggle_shift)
  while world.is_in_shift() {
    world.handle(world.draw_input(edit rng))
    world.advance(rng.float() / 4.0, [0.0, 0.2, 1.0, 5.0][rng.below(4)])
  }

  expect world.take_outcome() == outcome_of(plan)
}

test "a shift with too much paint is refused, and disturbs nothing" {
  var world = open_world(with_paint(top_rows()))
  world.handle(:press(vec2(0, 0), :paint))
  before = world.report()
  world.handle(:toggle_shift)
  expect world.take_notices() == ["A shift allows 40 painted lanes, and this plan has 4 too many."]
  expect world.report() == before and world.house.now == 330 and world.hand is :painting(_)
}

test "a shift that's abandoned with a second left has no outcome, and the warehouse runs on" {
  var world = open_world(with_paint(top_rows()[..40]))
  world.handle(:toggle_shift)
  world.advance(179.0, 1.0)
  expect world.report().shift?.seconds_left == 1
  world.handle(:toggle_shift)
  world.advance(5.0, 1.0)
  expect world.take_outcome() is none
    and world.report().shift is none
    and world.house.now == 184 * 30
}

test "desks that were sent to a corner are there from a shift's first moment, in any order" {
  var world = open_world()
  for desk, block in each(corner_blocks, [12, 22, 0, 11, 1]) {
    world.drag(:move, [world.house.desks[desk].block, block].map(shapes.center_of_block))
  }

  world.handle(:toggle_shift)
  expect world.house.now == 0 and world.house.desks.map(desk => desk.block) == corner_blocks
  expect world.finish_shift() == outcome_of(with_desks_on(corner_blocks))
}

test "a shift drops a desk, the brush or the eraser unused" {
  var world = open_world()
  world.handle(:press(world.pixel_of(shapes.center_of_block(60)), each(:move, :paint, :rub)))
  if world.hand is :holding(_) { world.handle(drag_by(0.0, vec2(100, 100))) }
  world.handle(:toggle_shift)
  world.handle(drag_by(0.0, vec2(50, 50)))
  world.handle(:release)
  expect world.is_in_shift() and world.house.plan() == Plan.plain() and world.notices == []
}

test "choosing a plan starts the warehouse afresh with it, in free play and with an empty hand" {
  var world = open_world()
  world.handle(:toggle_craze(:coffee))
  world.handle(:press(world.pixel_of(shapes.center_of_block(60)), :move))
  world.handle(:choose_plan(with_desks_on(corner_blocks)))
  world.handle(:release)
  expect world.plan() == with_desks_on(corner_blocks) and not world.is_in_shift()
  expect world.house.now == 0 and world.crazes() == [] and world.report().in_orders == 0
}

// ## On the page

test "the keys of README.md's example score 3,268" with test_tabs {
  set_time_limit(20m)
  tab = open_warehouse()
  press_all(tab, ["p", "shift+up", "g", "shift+up", "shift+left", "shift+down", "shift+right"])
  press_all(tab, ["s", "4"])
  tab.set_frame_rate(4)
  wait(36s)
  expect tab.is_visible("3,268 orders shipped")
}

test "S unpauses and starts a shift, which counts down until the same button abandons it"
    with test_tabs {
  set_time_limit(20m)
  tab = open_warehouse()
  expect tab.is_visible("0 of 40 lanes") and tab.count(css(".countdown")) == 0
  tab.click("Pause")
  tab.key_down("s")
  tab.key_repeat("s")
  tab.key_up("s")
  wait(100ms)
  expect tab.texts(css(".countdown")) == ["3:00 left, 0 shipped"]
  expect tab.attribute("Normal", "aria-pressed") == "true"

  wait(20900ms)
  tab.click("Pause")
  tab.click("Coffee")
  wait(1s)
  var house = Warehouse(1)
  audit.run_for(edit house, 21)
  expect tab.texts(css(".countdown")) == ["2:39 left, {house.orders.shipped_count} shipped"]
  expect tab.is_visible("The plan and the crazes can't be changed during a shift.")

  tab.click("Abandon the shift")
  wait(100ms)
  expect tab.is_visible("Run a shift") and tab.count(css(".countdown")) == 0
}

test "a shift stays on Slow, and a reload abandons it" with test_tabs {
  set_time_limit(20m)
  tab = open_warehouse()
  tab.set_frame_rate(4)
  tab.press("2")
  tab.press("s")
  wait(52s)
  expect tab.attribute("Slow", "aria-pressed") == "true"
  expect tab.texts(css(".countdown b:first-child")) == ["2:50"]

  tab.reload()
  wait(1s)
  expect tab.count(css(".countdown")) == 0 and tab.attribute("Normal", "aria-pressed") == "true"
  expect tab.is_disabled("Result") and listed(tab) == ["Plain floor: 3,253"]
}

test "the painted lanes are counted, and a shift with too many is refused" with test_tabs {
  set_time_limit(20m)
  tab = open_warehouse()
  tab.click("Pause")
  for row in 0..4 { paint_row(tab, row) }
  tab.click("Run a shift")
  wait(1s)
  expect tab.is_visible("44 of 40 lanes") and tab.attribute("Pause", "aria-pressed") == "true"
  expect tab.is_visible("A shift allows 40 painted lanes, and this plan has 4 too many.")
}

import shading { mix }
import test_tabs { BrowserTab, css, wait }
import ../best { Best }
import ../picture/shapes { center_of }
import ../spelling { read_plan, seal, spell }
import ../viewer {
  Point, color_on, colors_along_row, has_desk, has_no_green, is_green, is_hazard_striped, middle_of,
  middle_of_block, middle_of_crossing, open_warehouse, press_all, saved_plan, watch,
}
import ../warehouse/places { lane_from }
import ../warehouse/sample_plans { older_plans, plain_text, with_paint }

// ## Clicks and desks

test "a click on a shelf that's being picked from starts a craze" {
  var world = open_world()
  dock = world.house.desks[2].dock(each(:north, :south))
  loop {
    world.advance(0.1, 1.0)
    robot = world.house.fleet.traffic.robot_on(dock) else continue
    :deliver(shelf) = copy world.house.errands.of_robot[robot] else continue
    if not world.house.fleet.is_standing_at(robot, dock) { continue }
    world.click(center_of(dock))
    expect world.take_notices() == []
    expect world.crazes() == [world.house.errands.stock.labels[shelf * 100 + 55]]
    return
  }
}

test "a click on any good that's drawn starts a craze for that very product" {
  var world = open_world()
  world.advance(each(0.0, 0.51, 7.28, 40.05), 1.0)
  for shelf in world.drawn_shelves() {
    for slot in shelf.first_slot..shelf.first_slot + 100 {
      on_tray = vec2(F32(slot % 10), F32(slot / 10 % 10)) - 4.5
      world.click(shelf.center + on_tray * mix(0.081, 0.0882, shelf.lift))
      product = copy world.house.errands.stock.labels[slot]
      expect world.crazes() == [product]
      world.handle(:toggle_craze(product))
    }
  }
}

test "a press takes a desk just where one is drawn, and a click on bare floor does nothing" {
  var world = open_world()
  drawn = world.drawn_shelves()
  for square in 0..grid.square_count {
    point = center_of(square)
    desk = world.house.desks.find_where(
      desk => shapes.box(point - shapes.center_of_block(desk.block), vec2(2.46, 0.96), 0) < 0
    )
    world.handle(:press(world.pixel_of(point), :move))
    expect (if world.hand is :holding(grip) { some(Int(grip.desk)) } else { none }) == desk

    if drawn.any(shelf => (shelf.center - point).max_abs_component() < 0.55) { continue }
    world.click(point)
    expect world.crazes() == []
  }
}

test "a dragged desk marks its new block, and stands there once that's cleared" with test_tabs {
  set_time_limit(20m)
  tab = open_warehouse()
  viewer.hold(tab, [middle_of_block(60), middle_of_block(23)])
  watch(tab, 200ms)
  outline = color_on(tab, middle_of_block(23).plus(1.5, -1.12))
  expect outline.r > 200 and outline.g < 90

  tab.pointer_up()
  watch(tab, 200ms)
  expect tab.is_visible("Another desk has that block.") and not is_hazard_striped(tab, 23)

  viewer.drag(tab, [middle_of_block(60), middle_of_block(16)])
  watch(tab, 200ms)
  expect is_hazard_striped(tab, 16) and has_desk(tab, 60) and not has_desk(tab, 16)

  tab.click("Fast")
  watch(tab, 5s)
  expect has_desk(tab, 16) and not has_desk(tab, 60) and not is_hazard_striped(tab, 16)
}

test "a click that should be a drag, or a grab at no desk, only gets a hint" with test_tabs {
  set_time_limit(20m)
  tab = open_warehouse()
  viewer.drag(tab, [middle_of_block(60)])
  wait(500ms)
  expect tab.is_visible("Drag a desk to move it.")

  tab.click("Paint aisles")
  viewer.drag(tab, [middle_of(3)])
  wait(500ms)
  expect tab.is_visible("Drag along an aisle, the way that robots should go.")

  press_all(tab, ["m", "shift+up", "shift+right", "g"])
  expect tab.is_visible("Put the marker on a desk to grab it.")
  expect saved_plan(tab) == seal(plain_text)
    and tab.count(css(".products [aria-pressed=true]")) == 0
}

// ## The brush

test "trying a lane and rubbing it out gives the plan back, and its score" {
  var world = painted([[(0, 4), (0, 5)]])
  world.handle(:toggle_shift)
  first = world.finish_shift()
  world.stroke(:paint, [(2, 5), (1, 5)])
  world.stroke(:rub, [(2, 5), (1, 5)])
  expect world.report().painted_count == 1 and world.plan() == first.plan
  world.handle(:toggle_shift)
  second = world.finish_shift()
  expect second == first

  var best = Best()
  for outcome in [first, second] { best.record(outcome) }
  expect best.entries.size == 1
}

test "paint is taken in either order if unpainted lanes can make way, and refused if they can't" {
  var world = painted([[(0, 4), (1, 4)], [(0, 3), (0, 5)]])
  expect world.report().painted_count == 3 and world.notices == []
  expect world.plan() == painted([[(0, 3), (0, 5)], [(0, 4), (1, 4)]]).plan()

  world.handle(:clear_paint)
  world.stroke(:paint, [(1, 0), (0, 0)])
  world.stroke(:paint, [(0, 1), (0, 0)])
  expect world.report().painted_count == 1 and world.notices == ["That would make a dead end."]
}

test "an older plan keeps its arrows and its score, until its paint is changed" {
  (text, score) = older_plans[each(0, 1)]
  plan = read_plan(text) else panic("it's sound")
  var world = open_world(plan)
  world.stroke(:paint, [(0, 4), (0, 5)])
  world.stroke(:rub, [(0, 4), (3, 4)])
  world.handle(:toggle_shift)
  expect world.finish_shift().score == score and world.plan() == plan

  world.drag(:move, [60, 16].map(shapes.center_of_block))
  expect world.plan().aisles == plan.aisles and world.notices == []

  world.stroke(:paint, [(8, 8), (9, 8)])
  expect world.plan().aisles == painted([[(0, 4), (0, 5)], [(8, 8), (9, 8)]]).plan().aisles
}

test "a stroke paints the aisle under it, until the paint is cleared" with test_tabs {
  set_time_limit(20m)
  tab = open_warehouse()
  expect tab.is_disabled("Clear the paint")
  tab.click("Paint aisles")
  viewer.drag(tab, [Point { x: 24.0, y: 12.5 }, Point { x: 12.0, y: 12.5 }])
  watch(tab, 1s)
  expect colors_along_row(tab, 4).count(is_green) >= 8
    and colors_along_row(tab, 5).all(has_no_green)

  tab.click("Clear the paint")
  watch(tab, 200ms)
  expect colors_along_row(tab, 4).all(has_no_green)
}

test "two strokes into one corner are refused, with the reason" with test_tabs {
  set_time_limit(20m)
  tab = open_warehouse()
  tab.click("Paint aisles")
  viewer.drag(tab, [Point { x: 6.5, y: 0.5 }, Point { x: 0.5, y: 0.5 }])
  wait(200ms)
  expect not tab.is_visible("That would make a dead end.")
  viewer.drag(tab, [Point { x: 0.5, y: 3.5 }, Point { x: 0.5, y: 0.5 }])
  wait(200ms)
  expect tab.is_visible("That would make a dead end.")
}

test "a stroke is judged a lane at a time, so a painted corner only reverses once a lane is rubbed"
    with test_tabs {
  set_time_limit(20m)
  tab = open_warehouse()
  corner = [(1, 0), (0, 0), (0, 1)].map(middle_of_crossing).list()
  press_all(tab, ["1", "p"])
  viewer.drag(tab, corner)
  viewer.drag(tab, corner.reversed())
  wait(500ms)
  expect tab.is_visible("That would make a dead end.")
  expect saved_plan(tab)
    == seal(spell(with_paint([lane_from(1, 0, :west), lane_from(0, 0, :south)])))

  tab.click("Rub out")
  viewer.drag(tab, [middle_of(3)])
  tab.click("Paint aisles")
  viewer.drag(tab, corner.reversed())
  wait(500ms)
  expect tab.is_visible("2 of 40 lanes")
    and saved_plan(tab) == seal(plain_text.replace(":en", ":EN"))
}

// ## Changing tools

// The plain floor, with a lane painted east from each of these crossings of row 6.
fn painted_east_from(columns: [Int]) -> Text {
  seal(spell(with_paint(columns.map(column => lane_from(column, 6, :east)))))
}

test "the marker moves without painting once \"Move desks\" is chosen" with test_tabs {
  set_time_limit(20m)
  tab = open_warehouse()
  press_all(tab, ["p", "shift+up", "g", "shift+right", "shift+right"])
  expect saved_plan(tab) == painted_east_from([6, 7])
  press_all(tab, ["m", "shift+left", "shift+left", "shift+left", "shift+left"])
  expect tab.is_visible("2 of 40 lanes") and saved_plan(tab) == painted_east_from([6, 7])
  tab.reload()
  wait(500ms)
  expect tab.is_visible("2 of 40 lanes") and saved_plan(tab) == painted_east_from([6, 7])
}

test "a desk that was grabbed stays where it is once \"Paint aisles\" is chosen" with test_tabs {
  set_time_limit(20m)
  tab = open_warehouse()
  press_all(tab, ["m", "shift+up", "g", "p", "shift+right", "shift+right", "g"])
  expect tab.is_visible("0 of 40 lanes") and saved_plan(tab) == seal(plain_text)
}

table names_of(tool: Tool) -> (Str, Str) {
  :move  => ("m", "Move desks")
  :paint => ("p", "Paint aisles")
  :rub   => ("e", "Rub out")
}

// Going two blocks east from the middle would change this plan, with any tool.
fn start_over(tab: BrowserTab, tool: Tool) {
  tab.store(:local, "plan", painted_east_from([6]))
  tab.reload()
  press_all(tab, ["1", names_of(tool).0])
}

test "any other tool empties the marker's hand and leaves it in place, and the same tool doesn't"
    with test_tabs {
  set_time_limit(20m)
  (tab, by_button) = (open_warehouse(), each(false, true))
  for held in Tool.all {
    for chosen in Tool.all {
      start_over(tab, held)
      press_all(tab, ["shift+up", "g"])
      if by_button { tab.click(names_of(chosen).1) } else { tab.press(names_of(chosen).0) }
      press_all(tab, ["shift+right", "shift+right", "g"])
      expect (saved_plan(tab) == painted_east_from([6])) == (chosen != held)
      if chosen == held { continue }

      // With an empty hand, those two moves went one block.
      press_all(tab, ["g", "p", "g", "shift+right"])
      expect saved_plan(tab) == painted_east_from([6, 7])
    }
  }
}

test "any other tool empties the pointer's hand, and the same tool doesn't" with test_tabs {
  set_time_limit(20m)
  tab = open_warehouse()
  for held in Tool.all {
    for chosen in Tool.all {
      start_over(tab, held)
      from = if held == :move { middle_of_block(60) } else { middle_of_crossing((6, 6)) }
      viewer.hold(tab, [from])
      tab.press(names_of(chosen).0)
      (x, y) = viewer.pixel_of(tab, from.plus(12.0, 0.0))
      tab.point_at(css("canvas"), x, y)
      tab.pointer_up()
      wait(500ms)
      expect (saved_plan(tab) == painted_east_from([6])) == (chosen != held)
    }
  }
}

import random
import test_tabs { BrowserTab, TestColor, css, wait }
import ../picture/shapes { center_of }
import ../viewer {
  color_on, drag_finger, has_no_green, has_saved, is_green, middle_of, middle_of_block,
  open_warehouse, paint_lanes, paint_row, run_shift, watch,
}
import ../warehouse/aisles { Aisles, lanes_of }
import ../warehouse/places { lane_from }
import ../warehouse/sample_plans { round_the_desks, top_rows, with_paint }

// ## What a stroke takes

test "a click rubs out just the lane under it, at once, and the warehouse carries on" {
  var world = open_world(with_paint(top_rows()[..11]))
  world.click(vec2(15.5, 0.5), :rub)
  expect world.plan() == with_paint(top_rows()[..2] + top_rows()[3..11])
  expect world.report().painted_count == 10 and world.notices == [] and world.house.now == 330
}

test "four lanes rubbed out either way bring 44 down to the 40 that score 3,371" {
  var world = open_world(with_paint(top_rows()))
  world.stroke(:rub, each([(0, 3), (4, 3)], [(4, 3), (0, 3)]))
  expect world.plan() == with_paint(top_rows()[..33] + top_rows()[37..])
  expect world.report().painted_count == 40
  world.handle(:toggle_shift)
  expect world.finish_shift().score == 3371
}

test "a lane that was painted backward runs the plain way again, and scores as the plain floor" {
  var world = open_world()
  world.stroke(:paint, [(5, 5), (6, 5)])
  expect lanes_of(world.house.aisles).count(lane => not Plan.plain().aisles.runs(lane)) == 1
  world.handle(:toggle_shift)
  expect world.finish_shift().score == 3293

  world.click(vec2(33.5, 15.5), :rub)
  expect world.plan() == Plan.plain() and world.report().painted_count == 0
  world.handle(:toggle_shift)
  expect world.finish_shift().score == 3253
}

test "the eraser does nothing to a row that it crosses, or on a click on anything but paint" {
  var world = open_world(with_paint(top_rows()[11..22]))
  (plan, drivers) = (world.plan(), copy world.house.fleet.drivers)
  world.stroke(:rub, [(2, 0), (2, 11)])
  world.drag(:rub, [vec2(3.4, 1.5), vec2(4.6, 5.5)])
  for square in 0..grid.square_count {
    if grid.row(square) != 3 or grid.is_crossing(square) { world.click(center_of(square), :rub) }
  }

  // Nor does a click whose press was called off.
  world.handle(:tap(world.pixel_of(world.drawn_shelves()[0].center), :rub))
  expect world.plan() == plan and world.house.fleet.drivers == drivers
  expect world.report().painted_count == 11 and world.crazes() == [] and world.notices == []
}

test "a drag that stays on one lane rubs it out, unless a second finger calls it off" {
  var world = open_world(with_paint(top_rows()[..1]))
  world.handle(:press(world.pixel_of(vec2(3, 0.5)), :rub))
  world.handle(:cancel)
  world.handle(:release)
  expect world.report().painted_count == 1
  world.drag(:rub, [vec2(3, 0.5), vec2(3.8, 0.5)])
  expect world.plan() == Plan.plain()
}

test "rubbing up a wall, rubbing down it and painting just what's left all give the same arrows" {
  var world = painted([[(0, 1), (0, 5)], [(1, 3), (0, 3)]])
  world.stroke(:rub, each([(0, 4), (0, 2)], [(0, 2), (0, 4)]))
  expect world.report().painted_count == 3

  left: List<List<(Int, Int)>> = [[(0, 1), (0, 2)], [(0, 4), (0, 5)], [(1, 3), (0, 3)]]
  for order in [[0, 1, 2], [0, 2, 1], [1, 0, 2], [1, 2, 0], [2, 0, 1], [2, 1, 0]] {
    expect painted(order.map(index => left[index])).plan() == world.plan()
  }
}

// ## The notice

const still_turned = "The paint is off, but turning that lane back now would make a dead end."

test "a lane that can't turn back loses its paint, and the viewer is told why" {
  var world = open_world()
  world.stroke(:paint, [(1, 0), (0, 0), (0, 1)])
  world.click(vec2(3.5, 0.5), :rub)
  expect world.house.aisles.painted_lanes() == [lane_from(0, 0, :south)]
  expect world.take_notices() == [still_turned]
  world.click(vec2(0.5, 2), :rub)
  expect world.plan() == Plan.plain() and world.notices == []
}

test "a stroke that rubs out both lanes of a corner leaves the plain floor, with no notice" {
  corner: List<(Int, Int)> = [(1, 0), (0, 0), (0, 1)]
  var world = painted([corner])
  world.stroke(:rub, corner)
  expect world.plan() == Plan.plain() and world.notices == []

  world.stroke(:paint, corner)
  world.stroke(:rub, corner[..2])
  expect world.house.aisles.runs(lane_from(1, 0, :west))
  expect world.report().painted_count == 1 and world.notices == [still_turned]
}

test "the notice comes as a stroke ends, however it ends, if a lane that it rubbed is still turned" {
  set_time_limit(5m)
  var world = open_world(), rng = random.new(each(0..4)), told = 0
  ending = each(
    Input.release,
    :cancel,
    :empty_hand,
    :toggle_ride,
    :move_marker(:east),
    :use_marker(:rub),
    :tap(vec2(0, 0), :rub),
    :press(vec2(0, 0), :move),
    :press(vec2(0, 0), :rub),
  )
  for _ in 0..30 {
    paths = List.filled_by(5, _ => List.filled_by(4, _ => (rng.below(3), rng.below(3))))
    world.handle(:clear_paint)
    for path in paths[1..] { world.stroke(:paint, path) }
    _ = world.take_notices()
    before = world.house.aisles
    world.hold(:rub, paths[0].map(point_of))
    expect world.notices == []

    world.handle(ending)
    (after, plain) = (world.house.aisles, Aisles())
    is_any_turned = before.painted_lanes()
      .any(lane => not after.has_paint(lane) and after.runs(lane) != plain.runs(lane))
    expect world.notices == if is_any_turned { [still_turned] } else { [] }
    if is_any_turned { told += 1 }
  }

  expect 0 < told < 30
}

test "a shift that begins in the middle of a stroke ends it, with its notice" {
  var world = painted([[(1, 0), (0, 0), (0, 1)]])
  world.hold(:rub, [(1, 0), (0, 0)].map(point_of))
  world.handle(:toggle_shift)
  expect world.is_in_shift() and world.notices == [still_turned]
}

test "choosing a plan in the middle of a stroke says nothing of the lanes that it rubbed" {
  var world = painted([[(1, 0), (0, 0), (0, 1)]])
  plan = world.plan()
  world.hold(:rub, [(1, 0), (0, 0)].map(point_of))
  expect world.report().painted_count == 1
  world.handle(:choose_plan(plan))
  world.handle(:release)
  expect world.plan() == plan and world.notices == []
}

// ## On the page

// The lanes of the top row that show no green, counted from 1. A robot may hide part of a lane.
fn bare_lanes(tab: BrowserTab) -> List<Int> {
  List.filled_by(11, lane => lane + 1).filter(lane => {
    squares = [1, 3, 5].map(step => (lane - 1) * 6 + step)
    not squares.any(square => is_green(color_on(tab, middle_of(square).plus(0.0, 0.25))))
  })
}

test "a click rubs out one lane while paused, and it's the same after a reload" with test_tabs {
  set_time_limit(20m)
  tab = open_warehouse()
  paint_row(tab, 0)
  expect tab.is_visible("11 of 40 lanes")
  tab.click("Pause")
  tab.click("Rub out")
  viewer.drag(tab, [middle_of(15)])
  for _ in 0..2 {
    watch(tab, 500ms)
    expect tab.is_visible("10 of 40 lanes") and bare_lanes(tab) == [3]
    expect has_saved(tab, top_rows()[..2] + top_rows()[3..11])
    tab.reload()
  }
}

test "crossing a painted row, or clicking a shelf, a desk or a bare lane, does nothing"
    with test_tabs {
  set_time_limit(20m)
  tab = open_warehouse()
  tab.click("Pause")
  paint_row(tab, 1)
  tab.click("Rub out")
  viewer.drag(tab, [middle_of(12), middle_of(33 * grid.width + 12)])
  shelf = middle_of(viewer.twin().parking.homes[500] else panic("it's parked"))
  for point in [shelf, middle_of_block(60), middle_of(15)] { viewer.drag(tab, [point]) }
  wait(500ms)
  expect tab.is_visible("11 of 40 lanes") and has_saved(tab, top_rows()[11..22])
  expect tab.count(css(".toast, .products [aria-pressed=true]")) == 0

  tab.click("Move desks")
  viewer.drag(tab, [shelf])
  wait(500ms)
  expect tab.count(css(".products [aria-pressed=true]")) == 1
}

test "on a phone, a finger rubs out by a stroke or a tap" with test_tabs {
  set_time_limit(20m)
  tab = open_warehouse()
  paint_row(tab, 0)
  tab.resize(390, 800)
  wait(200ms)
  tab.tap("Rub out")
  drag_finger(tab, [middle_of(0), middle_of(12)])
  wait(500ms)
  expect tab.is_visible("9 of 40 lanes") and has_saved(tab, top_rows()[2..11])

  drag_finger(tab, [middle_of(63)])
  wait(500ms)
  expect tab.is_visible("8 of 40 lanes") and has_saved(tab, top_rows()[2..10])
}

fn colors_on_lane(tab: BrowserTab, lane: Lane) -> List<TestColor> {
  (dx, dy) = (lane.direction.dx, lane.direction.dy)
  List.filled_by(lane.length() - 1, k => {
    color_on(tab, middle_of(lane.start).plus(F64(dx * (k + 1)), F64(dy * (k + 1))))
  })
}

// Whether a lane is green on each of its squares, and has an arrowhead that points its way.
fn shows_paint(tab: BrowserTab, lane: Lane) -> Bool {
  (dx, dy) = (F64(lane.direction.dx), F64(lane.direction.dy))
  start = middle_of(lane.start)

  // An arrowhead's wings trail behind its tip.
  tip = List
      .filled_by(12, k => 1.0 + F64(k) / 12.0)
      .max_by(along => color_on(tab, start.plus(dx * along, dy * along)).g)
    else never
  [behind, ahead] = [tip - 0.17, tip + 0.17].map(along => {
    color_on(tab, start.plus(dx * along + dy * 0.17, dy * along + dx * 0.17)).g
  }) else never

  colors_on_lane(tab, lane).all(is_green) and Int(behind) > Int(ahead) + 30
}

test "paint round the desks shows through the map, and the list keeps it after it's rubbed out"
    with test_tabs {
  set_time_limit(20m)
  tab = open_warehouse()
  paint_lanes(tab, round_the_desks())
  run_shift(tab)
  expect tab.is_visible("3,458 orders shipped")
  tab.click("Back to the floor")
  tab.click("Pause")
  tab.click("Rub out")
  watch(tab, 500ms)
  expect tab.attribute("Map", "aria-pressed") == "true"
  expect round_the_desks().filter(lane => not shows_paint(tab, lane)) == []

  listed = tab.stored(:local, "best")
  corners = [(0, 0), (6, 0), (6, 3), (0, 3), (0, 0)]
  viewer.drag(tab, corners.map(((x, y)) => middle_of(grid.corner_of(60) + y * grid.width + x)))
  watch(tab, 500ms)
  expect tab.is_visible("16 of 40 lanes") and tab.stored(:local, "best") == listed
  expect round_the_desks()[8..12].all(lane => colors_on_lane(tab, lane).any(has_no_green))
  run_shift(tab)
  expect tab.is_visible("3,434 orders shipped")

  tab.click("Back to the floor")
  tab.click("Best plans")
  expect tab.texts(css(".choices li span"))
    == ["No. 1: 3,458", "No. 2: 3,434", "Plain floor: 3,253"]
  expect [1, 2].map(place => tab.count(css(".choices li:nth-child({place}) path"))) == [20, 16]
  tab.click(css(".choices li:first-child button"))
  wait(500ms)
  expect tab.is_visible("20 of 40 lanes") and has_saved(tab, round_the_desks())
}

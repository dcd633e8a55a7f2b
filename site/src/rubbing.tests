// The "Rub out" tool, on the page.
import test_tabs { BrowserTab, TestColor, css, wait }
import ./spelling { seal, spell }
import ./viewer {
  color_on, drag_finger, has_no_green, is_green, middle_of, middle_of_block, open_warehouse,
  paint_lanes, paint_row, run_shift, watch,
}
import ./warehouse/aisles { Lane }
import ./warehouse/grid
import ./warehouse/sample_plans { round_the_desks, top_rows, with_paint }

with test_tabs

fn has_saved(tab: BrowserTab, lanes: [Lane]) -> Bool {
  tab.stored(:local, "plan") == seal(spell(with_paint(lanes)))
}

// The lanes of the top row that show no green, counted from 1. A robot may hide part of a lane.
fn bare_lanes(tab: BrowserTab) -> List<Int> {
  List.filled_by(11, lane => lane + 1).filter(lane => {
    squares = [1, 3, 5].map(step => (lane - 1) * 6 + step)
    not squares.any(square => is_green(color_on(tab, middle_of(square).plus(0.0, 0.25))))
  })
}

test "a click rubs out one lane while paused, and it's the same after a reload" {
  set_time_limit(20m)
  tab = open_warehouse()
  paint_row(tab, 0)
  expect tab.is_visible("11 of 40 lanes")
  tab.click("Pause")
  tab.click("Rub out")
  viewer.drag(tab, [middle_of(15)])
  for _ in 0..2 {
    watch(tab, 500ms)
    expect tab.is_visible("10 of 40 lanes") and bare_lanes(tab) == [3]
    expect has_saved(tab, top_rows()[..2] + top_rows()[3..11])
    tab.reload()
  }
}

test "crossing a painted row, or clicking a shelf, a desk or a bare lane, does nothing" {
  set_time_limit(20m)
  tab = open_warehouse()
  tab.click("Pause")
  paint_row(tab, 1)
  tab.click("Rub out")
  viewer.drag(tab, [middle_of(12), middle_of(33 * grid.width + 12)])
  shelf = middle_of(viewer.twin().parking.homes[500] else panic("it's parked"))
  for point in [shelf, middle_of_block(60), middle_of(15)] { viewer.drag(tab, [point]) }
  wait(500ms)
  expect tab.is_visible("11 of 40 lanes") and has_saved(tab, top_rows()[11..22])
  expect tab.count(css(".toast, .products [aria-pressed=true]")) == 0

  tab.click("Move desks")
  viewer.drag(tab, [shelf])
  wait(500ms)
  expect tab.count(css(".products [aria-pressed=true]")) == 1
}

test "the keyboard alone can rub out, and changing to or from that tool empties the hand" {
  set_time_limit(20m)
  tab = open_warehouse()
  paint_row(tab, 0)
  for key in ["e"] + List.filled(12, "shift+up") + List.filled(11, "shift+left") { tab.press(key) }
  for key in ["g", "shift+right", "shift+right", "g"] { tab.press(key) }
  wait(500ms)
  expect tab.is_visible("9 of 40 lanes") and has_saved(tab, top_rows()[2..11])

  for key in ["p", "g", "e", "shift+left", "shift+left"] { tab.press(key) }
  for key in ["g", "p"] + List.filled(4, "shift+right") { tab.press(key) }
  wait(500ms)
  expect has_saved(tab, top_rows()[2..11])
}

test "on a phone, a finger rubs out by a stroke or a tap" {
  set_time_limit(20m)
  tab = open_warehouse()
  paint_row(tab, 0)
  tab.resize(390, 800)
  wait(200ms)
  tab.tap("Rub out")
  drag_finger(tab, [middle_of(0), middle_of(12)])
  wait(500ms)
  expect tab.is_visible("9 of 40 lanes") and has_saved(tab, top_rows()[2..11])

  drag_finger(tab, [middle_of(63)])
  wait(500ms)
  expect tab.is_visible("8 of 40 lanes") and has_saved(tab, top_rows()[2..10])
}

fn colors_on_lane(tab: BrowserTab, lane: Lane) -> List<TestColor> {
  (dx, dy) = (lane.direction.dx, lane.direction.dy)
  List.filled_by(lane.length() - 1, k => {
    color_on(tab, middle_of(lane.start).plus(F64(dx * (k + 1)), F64(dy * (k + 1))))
  })
}

// Whether a lane is green on each of its squares, and has an arrowhead that points its way.
fn shows_paint(tab: BrowserTab, lane: Lane) -> Bool {
  (dx, dy) = (F64(lane.direction.dx), F64(lane.direction.dy))
  start = middle_of(lane.start)

  // An arrowhead's wings trail behind its tip.
  tip = List
      .filled_by(12, k => 1.0 + F64(k) / 12.0)
      .max_by(along => color_on(tab, start.plus(dx * along, dy * along)).g)
    else never
  [behind, ahead] = [tip - 0.17, tip + 0.17].map(along => {
    color_on(tab, start.plus(dx * along + dy * 0.17, dy * along + dx * 0.17)).g
  }) else never

  colors_on_lane(tab, lane).all(is_green) and Int(behind) > Int(ahead) + 30
}

test "paint round the desks shows through the map, and the list keeps it after it's rubbed out" {
  set_time_limit(20m)
  tab = open_warehouse()
  paint_lanes(tab, round_the_desks())
  run_shift(tab)
  expect tab.is_visible("3,458 orders shipped")
  tab.click("Back to the floor")
  tab.click("Pause")
  tab.click("Rub out")
  watch(tab, 500ms)
  expect tab.attribute("Map", "aria-pressed") == "true"
  expect round_the_desks().filter(lane => not shows_paint(tab, lane)) == []

  listed = tab.stored(:local, "best")
  corners = [(0, 0), (6, 0), (6, 3), (0, 3), (0, 0)]
  viewer.drag(tab, corners.map(((x, y)) => middle_of(grid.corner_of(60) + y * grid.width + x)))
  watch(tab, 500ms)
  expect tab.is_visible("16 of 40 lanes") and tab.stored(:local, "best") == listed
  expect round_the_desks()[8..12].all(lane => colors_on_lane(tab, lane).any(has_no_green))
  run_shift(tab)
  expect tab.is_visible("3,434 orders shipped")

  tab.click("Back to the floor")
  tab.click("Best plans")
  expect tab.texts(css(".choices li span"))
    == ["No. 1: 3,458", "No. 2: 3,434", "Plain floor: 3,253"]
  expect [1, 2].map(place => tab.count(css(".choices li:nth-child({place}) path"))) == [20, 16]
  tab.click(css(".choices li:first-child button"))
  wait(500ms)
  expect tab.is_visible("20 of 40 lanes") and has_saved(tab, round_the_desks())
}

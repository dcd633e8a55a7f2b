import test_tabs { BrowserTab, css, wait }
import ./viewer {
  color_on, is_dark, is_pale, middle_of, middle_of_block, open_warehouse, run_shift, watch,
}
import ./warehouse/plan { Plan }
import ./warehouse/sample_plans { corner_blocks, with_desks_on }
import ./warehouse/shift { outcome_of }
import ./warehouse/grid

with test_tabs

fn number_in(tab: BrowserTab, target: Str, attribute: Str) -> F64 {
  tab.attribute(css(target), attribute)?.to_float() else panic("it's a number")
}

test "a first shift is level with the plain floor, and its result can be reopened" {
  set_time_limit(20m)
  tab = open_warehouse()
  expect tab.is_disabled("Result")
  run_shift(tab)
  expect tab.texts(css(".result hgroup > *"))
    == ["3,253 orders shipped", "Level with the plain floor"]
  expect tab.texts(css(".result tbody td")).chunks(4).map(cells => cells.join(", ")) == [
    "1, 674, 34.8 s, 13.9 s",
    "2, 690, 24.8 s, 10.7 s",
    "3, 608, 27.0 s, 14.9 s",
    "4, 629, 31.4 s, 16.9 s",
    "5, 652, 24.4 s, 18.0 s",
  ]

  tab.press("escape")
  expect not tab.is_visible("3,253 orders shipped") and tab.is_visible("Run a shift")
  tab.click("Result")
  expect tab.is_visible("3,253 orders shipped")

  // None of it is cut off on a small phone.
  tab.resize(340, 600)
  sheet = tab.bounding_box(css("dialog"))
  for box in tab.bounding_boxes(css("dialog :is(svg, table, button)")) {
    expect box.x >= 0.0 and box.x + box.width <= sheet.x + sheet.width - 10.0
  }
}

test "a result charts the shift against the plain floor, and shows where each desk stood" {
  set_time_limit(20m)
  tab = open_warehouse()
  tab.click("Pause")
  for desk, block in corner_blocks.reversed() {
    viewer.drag(tab, [Plan.plain().blocks[desk], block].map(middle_of_block))
  }

  run_shift(tab)
  expect tab.texts(css(".result hgroup > *"))
    == ["1,509 orders shipped", "1,744 below the plain floor's 3,253"]

  // The chart is 100 units high, and reaches 300 orders.
  expect tab.count(css(".chart g")) == 18
  for part, orders in outcome_of(with_desks_on(corner_blocks)).tally.parts {
    group = ".chart g:nth-of-type({part + 1})"
    expect (number_in(tab, "{group} rect", "height") * 3.0 - F64(orders)).abs() < 0.1
    expect (number_in(tab, "{group} line", "y1") * 3.0 + F64(plain_parts[part])).abs() < 0.1
  }

  expect tab.texts(css(".result .thumbnail text")) == ["1", "2", "3", "4", "5"]
  for desk, block in corner_blocks {
    number = ".result .thumbnail text:nth-of-type({desk + 1})"
    expect (number_in(tab, number, "x"), number_in(tab, number, "y"))
      == (middle_of_block(block).x, middle_of_block(block).y)
  }
}

// Whether the desk on this block has a badge with a 2 on it, which is inked at the top right and
// the bottom left, where a 5 isn't.
fn has_number_two(tab: BrowserTab, block: grid.Block) -> Bool {
  [upper_right, lower_left, upper_left, lower_right] = [
    (0.27, -0.23), (-0.27, 0.23), (-0.27, -0.23), (0.27, 0.23),
  ].map(((x, y)) => color_on(tab, middle_of_block(block).plus(x, y))) else panic("there are four")
  is_pale(upper_right) and is_pale(lower_left) and is_dark(upper_left) and is_dark(lower_right)
}

test "the map is stronger for longer, and stays until it's hidden or another shift starts" {
  set_time_limit(20m)
  tab = open_warehouse()
  expect tab.is_disabled("Map")
  run_shift(tab)
  tab.click("Back to the floor")
  tab.click("Pause")
  tab.click("Paint aisles")
  viewer.drag(tab, [middle_of(0), middle_of(6)])
  watch(tab, 500ms)
  expect tab.is_visible("1 of 40 lanes") and has_number_two(tab, 31)

  // A robot may be passing over any one square, so this takes the middling one of each kind.
  blocked = outcome_of(Plan.plain()).tally.blocked_ticks
  aisles = List<grid.Square>
    .filled_by(grid.square_count, square => square)
    .filter(square => not grid.is_spot(square))
  [never_blocked, briefly, longer, longest] = [(0, 0), (30, 60), (150, 240), (900, 5400)].map(
    ((least, most)) => {
      squares = aisles.filter(square => least <= blocked[square] <= most)
      squares[..5].map(square => color_on(tab, middle_of(square)).r).sorted()[2]
    }
  ) else panic("there are four")

  expect never_blocked < 60 and never_blocked < briefly < longer < longest and longest > 220

  tab.click("Map")
  watch(tab, 200ms)
  expect not has_number_two(tab, 31)
  tab.click("Result")
  tab.click("Show the map")
  tab.click("Back to the floor")
  watch(tab, 200ms)
  expect has_number_two(tab, 31)
  tab.click("Run a shift")
  watch(tab, 200ms)
  expect not has_number_two(tab, 31) and tab.attribute("Map", "aria-pressed") == "false"
}

test "a finger that's on the floor when the result opens doesn't spoil the next stroke" {
  set_time_limit(20m)
  tab = open_warehouse()
  tab.click("Fast")
  tab.click("Run a shift")
  wait(200ms)
  tab.finger_down(css("canvas"), 100.0, 100.0)
  tab.finger_move(css("canvas"), 130.0, 100.0)
  tab.set_frame_rate(4)
  wait(37s)
  tab.finger_up()
  expect tab.is_visible("3,253 orders shipped")
  tab.tap("Back to the floor")

  tab.tap("Paint aisles")
  viewer.drag_finger(tab, [middle_of(0), middle_of(12)], finger: 2)
  wait(1s)
  expect tab.is_visible("2 of 40 lanes")
}

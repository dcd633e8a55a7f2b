import test_tabs { BrowserTab, css, wait }
import ./viewer { middle_of_block, open_warehouse, run_shift }
import ./warehouse/plan { Plan, corner_blocks, with_desks_on }
import ./warehouse/shift { outcome_of }

with test_tabs

fn number_in(tab: BrowserTab, target: Str, attribute: Str) -> F64 {
  tab.attribute(css(target), attribute)?.to_float() else panic("it's a number")
}

test "a first shift is level with the plain floor, and its result can be reopened" {
  set_time_limit(5m)
  tab = open_warehouse()
  expect tab.is_disabled("Result")
  run_shift(tab)
  expect tab.texts(css(".result hgroup > *"))
    == ["3,253 orders shipped", "Level with the plain floor"]
  expect tab.texts(css(".result tbody td")).chunks(4).map(cells => cells.join(", ")) == [
    "1, 674, 34.8 s, 13.9 s",
    "2, 690, 24.8 s, 10.7 s",
    "3, 608, 27.0 s, 14.9 s",
    "4, 629, 31.4 s, 16.9 s",
    "5, 652, 24.4 s, 18.0 s",
  ]

  tab.press("escape")
  expect not tab.is_visible("3,253 orders shipped") and tab.is_visible("Run a shift")
  tab.click("Result")
  expect tab.is_visible("3,253 orders shipped")

  // None of it is cut off on a small phone.
  tab.resize(340, 600)
  sheet = tab.bounding_box(css("dialog"))
  for box in tab.bounding_boxes(css("dialog :is(svg, table, button)")) {
    expect box.x >= 0.0 and box.x + box.width <= sheet.x + sheet.width - 10.0
  }
}

test "a result charts the shift against the plain floor, and shows where each desk stood" {
  set_time_limit(5m)
  tab = open_warehouse()
  tab.click("Pause")
  for desk, block in corner_blocks.reversed() {
    viewer.drag(tab, [Plan.plain().blocks[desk], block].map(middle_of_block))
  }

  run_shift(tab)
  expect tab.texts(css(".result hgroup > *"))
    == ["1,509 orders shipped", "1,744 below the plain floor's 3,253"]

  // The chart is 100 units high, and reaches 300 orders.
  expect tab.count(css(".chart g")) == 18
  for part, orders in outcome_of(with_desks_on(corner_blocks)).tally.parts {
    group = ".chart g:nth-of-type({part + 1})"
    expect (number_in(tab, "{group} rect", "height") * 3.0 - F64(orders)).abs() < 0.1
    expect (number_in(tab, "{group} line", "y1") * 3.0 + F64(plain_parts[part])).abs() < 0.1
  }

  expect tab.texts(css(".result .thumbnail text")) == ["1", "2", "3", "4", "5"]
  for desk, block in corner_blocks {
    number = ".result .thumbnail text:nth-of-type({desk + 1})"
    expect (number_in(tab, number, "x"), number_in(tab, number, "y"))
      == (middle_of_block(block).x, middle_of_block(block).y)
  }
}

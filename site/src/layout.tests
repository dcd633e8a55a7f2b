// Where style.css puts the floor and the controls, in windows of every shape.
import test_tabs { BrowserTab, css, open_tab, wait }
import ./viewer { Point, check_apart, drag_finger, middle_of_crossing, open_warehouse, run_shift }
import ./warehouse/catalog { Product }

with test_tabs

test "the controls fit a phone, and leave most of it for the floor" {
  set_time_limit(20m)
  tab = open_warehouse()
  tab.resize(390, 800)
  expect tab.bounding_box(css("canvas")).height > 560.0
  check_apart(tab, "footer > .row, .products, .figures", 390, 800)
}

test "the zoom buttons cover neither the floor nor the heading, in a window of any shape" {
  set_time_limit(20m)
  tab = open_tab("/")
  for (width, height) in [
    (1100, 700), (1920, 1080), (700, 500), (844, 390), (390, 800), (320, 568),
  ] {
    tab.resize(width, height)
    expect ["Zoom in", "Zoom out", "Show all"].map(button => tab.bounding_box(button)).list()
      == tab.bounding_boxes(css(".zoom button"))
    check_apart(tab, ".zoom button, canvas, h1, .figures, .products, footer > .row", width, height)
  }
}

test "a shift's countdown and controls fit a window of any shape" {
  set_time_limit(20m)
  tab = open_warehouse()
  tab.click("Fast")
  tab.click("Run a shift")
  wait(14s)
  for (width, height) in [
    (1250, 700), (1060, 700), (700, 500), (844, 390), (390, 800), (320, 568),
  ] {
    tab.resize(width, height)
    check_apart(tab, ".countdown, .figures, canvas, .lanes, main > footer button", width, height)
  }
}

test "the three tools share a line with the speeds, on a phone and when they have their words" {
  set_time_limit(20m)
  tab = open_warehouse()
  tab.click("Run a shift")
  wait(500ms)
  for width in [360, 390, 844, 1090, 1091] {
    tab.resize(width, 700)
    expect tab.bounding_box("Rub out").y == tab.bounding_box("Fast").y
  }
}

// ## A phone that's held sideways

const phones: List<(Int, Int)> = [(568, 260), (667, 320), (844, 340)]

// How high the floor is drawn, which has to be with all of it in view.
fn floor_height(tab: BrowserTab) -> F64 {
  expect tab.is_disabled("Zoom out")
  (top, bottom) = (
    viewer.pixel_of(tab, Point { x: 0.0, y: 0.0 }),
    viewer.pixel_of(tab, Point { x: 0.0, y: 34.0 }),
  )
  bottom.1 - top.1
}

test "the whole floor is at least half as high as a phone's window, in a shift and out of one" {
  set_time_limit(20m)
  (width, height) = phones[each(0..3)]
  tab = open_warehouse(size: (width, height), is_phone: true)
  expect floor_height(tab) >= F64(height) / 2.0
  tab.tap("Run a shift")
  wait(500ms)
  expect tab.is_visible(css(".countdown")) and floor_height(tab) >= F64(height) / 2.0
}

test "a phone that opened upright and closer in shows the whole floor when it's turned" {
  set_time_limit(20m)
  tab = open_warehouse(size: (390, 800), is_phone: true)
  expect tab.is_enabled("Zoom out")
  tab.resize(844, 340)
  wait(500ms)
  expect floor_height(tab) >= 170.0
}

const buttons = css("main > footer button")

// Checks the layout in one window, against that of a taller window which is as wide.
fn check_layout(tab: BrowserTab, width: Int, height: Int) {
  tab.resize(width, 700)
  usual = tab.bounding_boxes(buttons)
  tab.resize(width, height)
  expect floor_height(tab) >= F64(height) / 2.0
  expect tab.bounding_boxes(buttons).size == usual.size
  for index, box in tab.bounding_boxes(buttons) {
    expect box.width > usual[index].width - 0.1 and box.height > usual[index].height - 0.1
  }

  // The products may scroll up and down inside their box.
  products = tab.bounding_box(css(".products"))
  for box in tab.bounding_boxes(css(".products button")) {
    expect products.x <= box.x and box.x + box.width <= products.x + products.width + 0.1
  }

  parts = ".countdown, .figures div, canvas, .lanes, .products, .zoom button, footer > .row button"
  check_apart(tab, parts, width, height)
}

test "in any sideways window the floor gets half, and no control is smaller, covered or cut off" {
  set_time_limit(20m)
  tab = open_warehouse(is_phone: each(true, false))
  tab.click("Fast")
  for is_in_shift in [false, true] {
    // By now the figures have their most digits.
    if is_in_shift { tab.click("Run a shift") }
    wait(if is_in_shift { 14s } else { 4s })
    for width in [568, 600, 640, 680, 681, 720, 740, 768, 769, 800, 843, 844, 932] {
      for height in [260, 300, 360, 430] { check_layout(tab, width, height) }
    }
  }
}

// Drags a finger along a lane of the top wall and one of the bottom, which are close to controls.
fn stroke_two_lanes(tab: BrowserTab) {
  for row in [0, 11] {
    drag_finger(tab, [(5, row), (6, row)].map(middle_of_crossing))
  }

  wait(500ms)
}

// Slides a finger up a box that scrolls, until the middle of a target is in it.
fn scroll_to(tab: BrowserTab, box: Str, target: Str) {
  frame = tab.bounding_box(box)
  for _ in 0..40 {
    seen = tab.bounding_box(target)
    if frame.y < seen.y + seen.height / 2.0 < frame.y + frame.height { return }
    tab.finger_down(box, 8.0, 110.0)
    tab.finger_move(box, 8.0, 30.0)
    tab.finger_up()
    wait(100ms)
  }

  panic("a finger can't reach it")
}

fn scroll_and_tap(tab: BrowserTab, box: Str, target: Str) {
  scroll_to(tab, box, target)
  tab.tap(target)
  wait(300ms)
}

test "on each phone a finger can paint, rub out, start any craze, and use shifts and Help" {
  set_time_limit(20m)
  tab = open_warehouse(size: phones[0], is_phone: true)
  run_shift(tab)
  scroll_and_tap(tab, css("dialog"), "Back to the floor")
  tab.tap("Normal")
  for (width, height) in phones {
    tab.resize(width, height)
    tab.scroll_by(css(".products"), 0.0, -999.0)
    tab.tap("Paint aisles")
    stroke_two_lanes(tab)
    expect tab.is_visible("2 of 40 lanes")
    tab.tap("Rub out")
    stroke_two_lanes(tab)
    expect tab.is_visible("0 of 40 lanes")

    for product in Product.all {
      scroll_and_tap(tab, css(".products"), product.title)
      expect tab.attribute(product.title, "aria-pressed") == "true"
    }

    tab.tap("Run a shift")
    wait(500ms)
    tab.tap("Abandon the shift")
    wait(15s)
    tab.tap("Result")
    expect tab.is_visible("3,253 orders shipped")
    scroll_to(tab, css("dialog"), css("tbody tr:last-child"))
    scroll_and_tap(tab, css("dialog"), "Back to the floor")

    tab.tap("Paint aisles")
    stroke_two_lanes(tab)
    expect tab.is_visible("2 of 40 lanes")
    tab.tap("Best plans")
    scroll_and_tap(tab, css("dialog"), css(".choices li:first-child button"))
    expect tab.is_visible("0 of 40 lanes")

    tab.tap("Help")
    expect tab.is_visible("How it works")
    scroll_and_tap(tab, css("dialog"), "Back to the floor")
    expect tab.count(css("dialog")) == 0
  }
}

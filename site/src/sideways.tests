// The page on a phone that's held sideways.
import test_tabs { BrowserTab, css, wait }
import ./viewer { Point, open_warehouse }

with test_tabs

const phones: List<(Int, Int)> = [(568, 260), (667, 320), (844, 340)]

// How high the floor is drawn, which has to be with all of it in view.
fn floor_height(tab: BrowserTab) -> F64 {
  expect tab.is_disabled("Zoom out")
  (top, bottom) = (
    viewer.pixel_of(tab, Point { x: 0.0, y: 0.0 }),
    viewer.pixel_of(tab, Point { x: 0.0, y: 34.0 }),
  )
  bottom.1 - top.1
}

test "the whole floor is at least half as high as a phone's window, in a shift and out of one" {
  set_time_limit(20m)
  (width, height) = phones[each(0..3)]
  tab = open_warehouse(size: (width, height), is_phone: true)
  expect floor_height(tab) >= F64(height) / 2.0
  tab.tap("Run a shift")
  wait(500ms)
  expect tab.is_visible(css(".countdown")) and floor_height(tab) >= F64(height) / 2.0
}

test "a phone that opened upright and closer in shows the whole floor when it's turned" {
  set_time_limit(20m)
  tab = open_warehouse(size: (390, 800), is_phone: true)
  expect tab.is_enabled("Zoom out")
  tab.resize(844, 340)
  wait(500ms)
  expect floor_height(tab) >= 170.0
}

const buttons = css("main > footer button")

// Checks the layout in one window, against that of a taller window which is as wide.
fn check_layout(tab: BrowserTab, width: Int, height: Int) {
  tab.resize(width, 700)
  usual = tab.bounding_boxes(buttons)
  tab.resize(width, height)
  expect floor_height(tab) >= F64(height) / 2.0
  expect tab.bounding_boxes(buttons).size == usual.size
  for index, box in tab.bounding_boxes(buttons) {
    expect box.width > usual[index].width - 0.1 and box.height > usual[index].height - 0.1
  }

  // The products may scroll up and down inside their box.
  products = tab.bounding_box(css(".products"))
  for box in tab.bounding_boxes(css(".products button")) {
    expect products.x <= box.x and box.x + box.width <= products.x + products.width + 0.1
  }

  boxes = tab.bounding_boxes(
    css(".countdown, .figures div, canvas, .lanes, .products, .zoom button, footer > .row button")
  )
  for index, box in boxes {
    expect box.x >= 0.0 and box.x + box.width <= F64(width)
    expect box.y >= 0.0 and box.y + box.height <= F64(height)
    expect not boxes[..index].any(other => other.overlaps(box))
  }
}

test "in any sideways window the floor gets half, and no control is smaller, covered or cut off" {
  set_time_limit(20m)
  tab = open_warehouse(is_phone: each(true, false))
  tab.click("Fast")
  for is_in_shift in [false, true] {
    // By now the figures have their most digits.
    if is_in_shift { tab.click("Run a shift") }
    wait(if is_in_shift { 14s } else { 4s })
    for width in [568, 600, 640, 680, 681, 720, 740, 768, 769, 800, 801, 844, 896, 932] {
      for height in [260, 300, 360, 430] { check_layout(tab, width, height) }
    }
  }
}

// The page on a phone that's held sideways.
import test_tabs { BrowserTab, css, wait }
import ./viewer { Point, open_warehouse }

with test_tabs

const phones: List<(Int, Int)> = [(568, 260), (667, 320), (844, 340)]

// How high the floor is drawn, which has to be with all of it in view.
fn floor_height(tab: BrowserTab) -> F64 {
  expect tab.is_disabled("Zoom out")
  (top, bottom) = (
    viewer.pixel_of(tab, Point { x: 0.0, y: 0.0 }),
    viewer.pixel_of(tab, Point { x: 0.0, y: 34.0 }),
  )
  bottom.1 - top.1
}

test "the whole floor is at least half as high as a phone's window, in a shift and out of one" {
  set_time_limit(20m)
  (width, height) = phones[each(0..3)]
  tab = open_warehouse(size: (width, height), is_phone: true)
  expect floor_height(tab) >= F64(height) / 2.0
  tab.tap("Run a shift")
  wait(500ms)
  expect tab.is_visible(css(".countdown")) and floor_height(tab) >= F64(height) / 2.0
}

test "a phone that opened upright and closer in shows the whole floor when it's turned" {
  set_time_limit(20m)
  tab = open_warehouse(size: (390, 800), is_phone: true)
  expect tab.is_enabled("Zoom out")
  tab.resize(844, 340)
  wait(500ms)
  expect floor_height(tab) >= 170.0
}

// The keys that look round the page. The marker's are in world/marker.tests, and help.tests has the
// list of keys.
import test_tabs { BrowserTab, css, wait }
import ./viewer { middle_of_block, open_warehouse, press_all, watch }

with test_tabs

// The test's keyboard is a US one, where Shift and = types +.
test "+ and = each zoom in by the button's step, and - zooms out again" {
  set_time_limit(20m)
  tab = open_warehouse()
  for key in ["shift+=", "="] {
    press_all(tab, [key])
    expect tab.is_enabled("Zoom out")
    press_all(tab, ["-"])
    expect tab.is_disabled("Zoom out")

    // It takes the button four steps to reach the limit.
    for step in 1..=4 {
      press_all(tab, [key])
      expect tab.is_disabled("Zoom in") == (step == 4)
    }

    tab.click("Show all")
  }
}

// Whether the middle desk is drawn this many pixels to the right of the canvas's middle, and this
// many below it, at twice the size.
fn has_desk_at(tab: BrowserTab, across: F64, down: F64) -> Bool {
  middle = middle_of_block(60)
  scale = viewer.pixel_of(tab, middle.plus(1.0, 0.0), zoom: 2.0).0
    - viewer.pixel_of(tab, middle, zoom: 2.0).0
  viewer.has_desk_round(tab, middle.plus(across / scale, down / scale), zoom: 2.0)
}

test "an arrow moves the floor by 80 pixels, unless all of it shows" {
  set_time_limit(20m)
  tab = open_warehouse(size: (1100, 700))
  press_all(tab, ["1", "="])
  for (key, across, down) in [
    ("right", -80.0, 0.0), ("down", -80.0, -80.0), ("left", 0.0, -80.0), ("up", 0.0, 0.0),
  ] {
    tab.press(key)
    watch(tab, 200ms)
    expect has_desk_at(tab, across, down)
    expect not has_desk_at(tab, across + 10.0, down) and not has_desk_at(tab, across, down + 10.0)
  }

  press_all(tab, ["-", "right"])
  watch(tab, 200ms)
  expect tab.is_disabled("Zoom out") and viewer.has_desk(tab, 60)
}

test "Tab reaches everything that has a tip for the mouse, and shows the tip" {
  set_time_limit(20m)
  tab = open_warehouse()
  tab.press("1")
  var tips = Set<Text>()
  for _ in 0..45 {
    tab.press("tab")
    wait(400ms)
    for tip in tab.texts(test_tabs.role(:tooltip)) { tips.add(tip) }
  }

  expect tips.size == tab.count(css("[data-tip]:not(:disabled)"))
}

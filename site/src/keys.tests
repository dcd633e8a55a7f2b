// The keyboard, on the page.
import test_tabs { BrowserTab, css, wait }
import ./input { Tool }
import ./spelling { seal, spell }
import ./viewer {
  middle_of_block, middle_of_crossing, open_warehouse, press_all, saved_plan, watch,
}
import ./warehouse/places { lane_from }
import ./warehouse/sample_plans { plain_text, with_paint }

with test_tabs

// The plain floor, with a lane painted east from each of these crossings of row 6.
fn painted_east_from(columns: [Int]) -> Text {
  seal(spell(with_paint(columns.map(column => lane_from(column, 6, :east)))))
}

test "the marker moves without painting once \"Move desks\" is chosen" {
  set_time_limit(20m)
  tab = open_warehouse()
  press_all(tab, ["p", "shift+up", "g", "shift+right", "shift+right"])
  expect saved_plan(tab) == painted_east_from([6, 7])
  press_all(tab, ["m", "shift+left", "shift+left", "shift+left", "shift+left"])
  expect tab.is_visible("2 of 40 lanes") and saved_plan(tab) == painted_east_from([6, 7])
  tab.reload()
  wait(500ms)
  expect tab.is_visible("2 of 40 lanes") and saved_plan(tab) == painted_east_from([6, 7])
}

test "a desk that was grabbed stays where it is once \"Paint aisles\" is chosen" {
  set_time_limit(20m)
  tab = open_warehouse()
  press_all(tab, ["m", "shift+up", "g", "p", "shift+right", "shift+right", "g"])
  expect tab.is_visible("0 of 40 lanes") and saved_plan(tab) == seal(plain_text)
}

table names_of(tool: Tool) -> (Str, Str) {
  :move  => ("m", "Move desks")
  :paint => ("p", "Paint aisles")
  :rub   => ("e", "Rub out")
}

// Going two blocks east from the middle would change this plan, with any tool.
fn start_over(tab: BrowserTab, tool: Tool) {
  tab.store(:local, "plan", painted_east_from([6]))
  tab.reload()
  press_all(tab, ["1", names_of(tool).0])
}

test "any other tool empties the marker's hand and leaves it in place, and the same tool doesn't" {
  set_time_limit(20m)
  (tab, by_button) = (open_warehouse(), each(false, true))
  for held in Tool.all {
    for chosen in Tool.all {
      start_over(tab, held)
      press_all(tab, ["shift+up", "g"])
      if by_button { tab.click(names_of(chosen).1) } else { tab.press(names_of(chosen).0) }
      press_all(tab, ["shift+right", "shift+right", "g"])
      expect (saved_plan(tab) == painted_east_from([6])) == (chosen != held)
      if chosen == held { continue }

      // With an empty hand, those two moves went one block.
      press_all(tab, ["g", "p", "g", "shift+right"])
      expect saved_plan(tab) == painted_east_from([6, 7])
    }
  }
}

test "any other tool empties the pointer's hand, and the same tool doesn't" {
  set_time_limit(20m)
  tab = open_warehouse()
  for held in Tool.all {
    for chosen in Tool.all {
      start_over(tab, held)
      from = if held == :move { middle_of_block(60) } else { middle_of_crossing((6, 6)) }
      viewer.hold(tab, [from])
      tab.press(names_of(chosen).0)
      (x, y) = viewer.pixel_of(tab, from.plus(12.0, 0.0))
      tab.point_at(css("canvas"), x, y)
      tab.pointer_up()
      wait(500ms)
      expect (saved_plan(tab) == painted_east_from([6])) == (chosen != held)
    }
  }
}

// The test's keyboard is a US one, where Shift and = types +.
test "+ and = each zoom in by the button's step, and - zooms out again" {
  set_time_limit(20m)
  tab = open_warehouse()
  for key in ["shift+=", "="] {
    press_all(tab, [key])
    expect tab.is_enabled("Zoom out")
    press_all(tab, ["-"])
    expect tab.is_disabled("Zoom out")

    // It takes the button four steps to reach the limit.
    for step in 1..=4 {
      press_all(tab, [key])
      expect tab.is_disabled("Zoom in") == (step == 4)
    }

    tab.click("Show all")
  }
}

// Whether the middle desk is drawn this many pixels to the right of the canvas's middle, and this
// many below it, at twice the size.
fn has_desk_at(tab: BrowserTab, across: F64, down: F64) -> Bool {
  middle = middle_of_block(60)
  scale = viewer.pixel_of(tab, middle.plus(1.0, 0.0), zoom: 2.0).0
    - viewer.pixel_of(tab, middle, zoom: 2.0).0
  viewer.has_desk_round(tab, middle.plus(across / scale, down / scale), zoom: 2.0)
}

test "an arrow moves the floor by 80 pixels, unless all of it shows" {
  set_time_limit(20m)
  tab = open_warehouse(size: (1100, 700))
  press_all(tab, ["1", "="])
  for (key, across, down) in [
    ("right", -80.0, 0.0), ("down", -80.0, -80.0), ("left", 0.0, -80.0), ("up", 0.0, 0.0),
  ] {
    tab.press(key)
    watch(tab, 200ms)
    expect has_desk_at(tab, across, down)
    expect not has_desk_at(tab, across + 10.0, down) and not has_desk_at(tab, across, down + 10.0)
  }

  press_all(tab, ["-", "right"])
  watch(tab, 200ms)
  expect tab.is_disabled("Zoom out") and viewer.has_desk(tab, 60)
}

test "Tab reaches everything that has a tip for the mouse, and shows the tip" {
  set_time_limit(20m)
  tab = open_warehouse()
  tab.press("1")
  var tips = Set<Text>()
  for _ in 0..45 {
    tab.press("tab")
    wait(400ms)
    for tip in tab.texts(test_tabs.role(:tooltip)) { tips.add(tip) }
  }

  expect tips.size == tab.count(css("[data-tip]:not(:disabled)"))
}

// The keyboard, on the page.
import test_tabs { BrowserTab, css, wait }
import ./spelling { plain_text, seal, spell }
import ./viewer { open_warehouse }
import ./warehouse/aisles { Lane }
import ./warehouse/grid
import ./warehouse/plan { with_paint }

with test_tabs

fn press_all(tab: BrowserTab, keys: [Str]) {
  for key in keys { tab.press(key) }
  wait(500ms)
}

fn saved_plan(tab: BrowserTab) -> Text { tab.stored(:local, "plan") else seal(plain_text) }

// The plain floor, with a lane painted east from each of these crossings of row 6.
fn painted_east_from(columns: [Int]) -> Text {
  lanes = columns.map(column => Lane { start: 18 * grid.width + column * 6, direction: :east })
  seal(spell(with_paint(lanes)))
}

test "the marker moves without painting once \"Move desks\" is chosen" {
  set_time_limit(20m)
  tab = open_warehouse()
  press_all(tab, ["p", "shift+up", "g", "shift+right", "shift+right"])
  expect saved_plan(tab) == painted_east_from([6, 7])
  press_all(tab, ["m", "shift+left", "shift+left", "shift+left", "shift+left"])
  expect tab.is_visible("2 of 40 lanes") and saved_plan(tab) == painted_east_from([6, 7])
  tab.reload()
  wait(500ms)
  expect tab.is_visible("2 of 40 lanes") and saved_plan(tab) == painted_east_from([6, 7])
}

test "a desk that was grabbed stays where it is once \"Paint aisles\" is chosen" {
  set_time_limit(20m)
  tab = open_warehouse()
  press_all(tab, ["m", "shift+up", "g", "p", "shift+right", "shift+right", "g"])
  expect tab.is_visible("0 of 40 lanes") and saved_plan(tab) == seal(plain_text)
}

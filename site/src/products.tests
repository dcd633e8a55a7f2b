import test_tabs
import ./viewer { open_warehouse }

with test_tabs

test "Coffee's tip gives its figure as a share of items" {
  set_time_limit(20m)
  expect open_warehouse().attribute("Coffee", "data-tip") == "Coffee: 11% of recently ordered items"
}

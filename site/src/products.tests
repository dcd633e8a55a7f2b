import test_tabs { css, wait }
import ./viewer {
  color_on, is_cool, is_dark, is_warm, middle_of, open_warehouse, spots_with, twin, watch,
}
import ./warehouse/audit
import ./warehouse/warehouse { Warehouse }

with test_tabs

test "a craze is announced, and turns a cool product's goods bright" {
  set_time_limit(20m)
  (tab, house) = (open_warehouse(), twin())
  tab.click("Anchors")
  tab.hover(css("h1"))
  wait(1s)
  expect tab.is_visible("Suddenly everyone wants anchors.")
  expect tab.attribute("Anchors", "aria-pressed") == "true"
    and tab.attribute("Drums", "aria-pressed") == "false"

  watch(tab, 19s)
  var crazed = house
  crazed.start_craze(:anchors)
  audit.run_for(edit crazed, 20)
  for spot in spots_with(crazed, :anchors) {
    color = color_on(tab, middle_of(spot))
    expect color.r > 170 and color.g > 130
  }

  tab.click("Anchors")
  wait(1s)
  expect tab.attribute("Anchors", "aria-pressed") == "false"
}

test "left alone, the page announces a craze for anchors at 210 seconds, which lasts for 75" {
  set_time_limit(20m)
  tab = open_warehouse()
  tab.click("Fast")
  tab.set_frame_rate(4)

  // The warehouse has run for 12 seconds, and each of the viewer's is now five more.
  wait(39s)
  expect tab.count(css(".toast, .products [aria-pressed=true]")) == 0
  wait(1s)
  expect tab.is_visible("Suddenly everyone wants anchors.")
  expect tab.attribute("Anchors", "aria-pressed") == "true"
  wait(14s)
  expect tab.attribute("Anchors", "aria-pressed") == "true"
  wait(1s)
  expect tab.attribute("Anchors", "aria-pressed") == "false"
}

test "pointing at a product's button dims the others, and a tap on its shelf starts a craze" {
  set_time_limit(20m)
  (tab, house) = (open_warehouse(), twin())
  tab.hover("Tents")
  watch(tab, 200ms)
  (tents, coffee) =
    (middle_of(spots_with(house, :tents)[0]), middle_of(spots_with(house, :coffee)[0]))
  expect is_cool(color_on(tab, tents)) and is_dark(color_on(tab, coffee))

  viewer.drag(tab, [tents])
  watch(tab, 1s)
  expect tab.is_visible("Suddenly everyone wants tents.") and is_warm(color_on(tab, coffee))
}

test "tabbing to a product dims the others, but a finger on it doesn't leave them dim" {
  set_time_limit(20m)
  (tab, house) = (open_warehouse(), twin())
  (tents, coffee) =
    (middle_of(spots_with(house, :tents)[0]), middle_of(spots_with(house, :coffee)[0]))
  tab.press("1")
  tab.press_in("Hammers", "tab")
  watch(tab, 200ms)
  expect is_cool(color_on(tab, tents)) and is_dark(color_on(tab, coffee))

  tab.tap("Drums")
  watch(tab, 200ms)
  expect is_cool(color_on(tab, tents)) and is_warm(color_on(tab, coffee))
}

// ## The tips

test "Coffee's tip gives its figure as a share of items" {
  set_time_limit(20m)
  expect open_warehouse().attribute("Coffee", "data-tip") == "Coffee: 11% of recently ordered items"
}

// The items in the orders that the page's warehouse takes in its first seconds.
fn items_ordered(seconds: Int) -> List<Product> {
  var house = Warehouse(1), items = List<Product>()
  for _ in 0..seconds * 30 {
    before = copy house.orders.stages
    house.tick()
    for order, stage in house.orders.stages {
      if stage is not :open(_, _) or before[order] is :open(_, _) { continue }
      items.append(house.errands.stock.lines_of(order).filter_map(line => match line {
        :wanted(product) => some(product)
        :promised(slot) => some(house.errands.stock.labels[slot])
        else => none
      }))
    }
  }

  items
}

test "every product's tip is true, by a count of the items that were ordered" {
  set_time_limit(20m)
  tab = open_warehouse()
  tab.click("Fast")
  wait(6s)
  items = items_ordered(42)
  for product in Product.all {
    tip = tab.attribute(product.title, "data-tip") else panic("it has a tip")
    (figure, counted) = tip.replace("{product.title}: ", "").cut_text("% of ")
    expect counted == some("recently ordered items")
    share = F64(items.count(item => item == product)) / F64(items.size)

    // The figure is rounded, and favors the latest orders.
    expect figure.to_float() is some(percent) and (percent - share * 100.0).abs() < 1.5
  }
}

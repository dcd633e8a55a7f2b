import test_tabs
import test_tabs { wait }
import ./viewer { open_warehouse }
import ./warehouse/warehouse { Warehouse }

with test_tabs

test "Coffee's tip gives its figure as a share of items" {
  set_time_limit(20m)
  expect open_warehouse().attribute("Coffee", "data-tip") == "Coffee: 11% of recently ordered items"
}

// What's in each order that the page's warehouse takes in its first seconds.
fn orders_taken(seconds: Int) -> List<List<Product>> {
  var house = Warehouse(1), taken = List<List<Product>>()
  for _ in 0..seconds * 30 {
    before = copy house.orders.stages
    house.tick()
    for order, stage in house.orders.stages {
      if stage is not :open(_, _) or before[order] is :open(_, _) { continue }
      taken.push(house.errands.stock.lines_of(order).filter_map(line => match line {
        :wanted(product) => some(product)
        :promised(slot) => some(house.errands.stock.labels[slot])
        else => none
      }))
    }
  }

  taken
}

test "every product's tip is true, by a count of whatever it says that it counts" {
  set_time_limit(20m)
  tab = open_warehouse()
  tab.click("Fast")
  wait(6s)
  orders = orders_taken(42)
  items = orders.flat_map(order => order)
  for product in Product.all {
    tip = tab.attribute(product.title, "data-tip") else panic("it has a tip")
    (figure, counted) = tip.replace("{product.title}: ", "").cut_text("% of ")
    share = match counted else "" {
      "recently ordered items" => F64(items.count(item => item == product)) / F64(items.size)
      "recent orders" => F64(orders.count(order => order.has(product))) / F64(orders.size)
      else => panic("this doesn't know how to count what the tip does")
    }

    // The figure is rounded, and favors the latest orders.
    expect figure.to_float() is some(percent) and (percent - share * 100.0).abs() < 1.5
  }
}

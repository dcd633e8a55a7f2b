import test_tabs { css, wait }
import ./viewer { open_warehouse, watch_until }

with test_tabs

test "the figures are the warehouse's own, and stand still while it's paused" {
  set_time_limit(20m)
  tab = open_warehouse()
  house = watch_until(tab, later => later.now == 900)
  tab.click("Pause")
  wait(2s)

  gaps = house.errands.stock.slots.count(slot => slot is :empty)
  visits = house.trips.filter(trip => trip.orders_served > 0).map(trip => F64(trip.orders_served))
  expect tab.texts(css(".figures dd")) == [
    "{(house.districts.tidiness(house.parking) * 100.0).floor().to_fixed(0)}%",
    (house.orders.shipped_count * 2).with_commas(),
    (visits.sum() / F64(visits.size)).to_fixed(1),
    "{(100_000 - gaps).with_commas()} + {gaps.with_commas()}",
  ]
}

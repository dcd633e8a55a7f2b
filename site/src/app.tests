import test_tabs { open_tab, wait }
import ./viewer { color_on, is_cool, is_dark, is_warm, middle_of, open_warehouse, twin, watch }
import ./warehouse/catalog { Product }
import ./warehouse/grid { Square }
import ./warehouse/warehouse { Warehouse }

with test_tabs

// The spots of a few full shelves that are mostly this product, and that no robot has been sent
// for.
fn spots_with(house: Warehouse, product: Product) -> List<Square> {
  var spots = List<Square>()
  for shelf, home in house.parking.homes {
    is_full =
      house.errands.stock.slots[shelf * 100..shelf * 100 + 100].all(slot => slot is :stocked(_))
    if house.errands.stock.labels[shelf * 100 + 50] != product or not is_full { continue }
    if house.errands.handlers[shelf] is none and home is some(spot) { spots.push(spot) }
  }

  spots[..4].list()
}

test "best sellers are warm, the worst are cool, and an empty spot is dark" {
  (tab, house) = (open_warehouse(), twin())
  for spot in spots_with(house, :coffee) { expect is_warm(color_on(tab, middle_of(spot))) }
  for spot in spots_with(house, :anchors) { expect is_cool(color_on(tab, middle_of(spot))) }

  empty = house.districts.open_spots.filter(
    spot => house.parking.tenants[spot] is none and house.fleet.traffic.robot_on(spot) is none
  )
  for spot in empty.last_items(4) { expect is_dark(color_on(tab, middle_of(spot))) }
}

test "the picture comes back after the GPU is lost" {
  tab = open_warehouse()
  tab.lose_gpu(missing_for: 1s)
  watch(tab, 3s)
  expect spots_with(twin(), :coffee).count(spot => is_warm(color_on(tab, middle_of(spot)))) >= 3
}

test "a browser that has no GPU is told so" {
  tab = open_tab("/")
  wait(100ms)
  expect tab.is_visible("This page needs WebGPU.")
}

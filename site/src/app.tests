import test_tabs { open_tab, wait }
import ./viewer { color_on, is_warm, middle_of, open_warehouse, spots_with, twin, watch }

with test_tabs

test "the picture comes back after the GPU is lost" {
  set_time_limit(20m)
  tab = open_warehouse()
  tab.lose_gpu(missing_for: 1s)
  watch(tab, 3s)
  expect spots_with(twin(), :coffee).count(spot => is_warm(color_on(tab, middle_of(spot)))) >= 3
}

test "a browser that has no GPU is told so" {
  tab = open_tab("/")
  wait(100ms)
  expect tab.is_visible("This page needs WebGPU.")
}

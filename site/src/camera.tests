import test_tabs { css }
import ./viewer { Point, color_on, has_desk, is_pale, middle_of_block, open_warehouse, watch }

test "zooming keeps the point under the pointer, and no drag loses the floor" {
  var camera = Camera()
  camera.resize(vec2(686, 356))
  expect (camera.point_under(vec2(108, 108)) - vec2(10, 10)).length() < 0.01

  camera.follow(Motion { x: 108.0, y: 108.0, scale: 4.0 })
  expect (camera.point_under(vec2(148, 108)) - vec2(11, 10)).length() < 0.01

  camera.follow(Motion { x: 0.0, y: 0.0, dx: 9000.0, dy: 9000.0 })
  expect (camera.view().top_left + margin).length() < 0.01

  camera.show_whole_floor()
  expect (camera.point_under(vec2(108, 108)) - vec2(10, 10)).length() < 0.01
}

test "a phone's opening zoom is only for when it's upright, and the viewer's own is for both" {
  var camera = Camera()
  camera.resize(vec2(390, 540))
  upright = camera.view()
  camera.resize(vec2(430, 334))
  expect not camera.can_zoom_out()
  camera.resize(vec2(390, 540))
  expect camera.can_zoom_out() and camera.view().size == upright.size

  camera.zoom_by(2)
  camera.resize(vec2(430, 334))
  expect camera.can_zoom_out()
}

test "an upright canvas opens closer in, even if it had no size at first" {
  var camera = Camera()
  camera.resize(vec2(0, 0))
  camera.resize(vec2(390, 540))
  expect camera.can_zoom_out()
}

test "a drag on the floor pans, and the wheel zooms back out" with test_tabs {
  set_time_limit(20m)
  tab = open_warehouse()
  tab.click("Pause")
  tab.click("Zoom in")

  // This brings the desk at the bottom left into view.
  start = Point { x: 21.0, y: 21.5 }
  viewer.drag(tab, [start, start.plus(12.0, -8.0)], zoom: 2.0)
  watch(tab, 200ms)
  shifted = middle_of_block(90).plus(12.0, -8.0)
  expect is_pale(color_on(tab, shifted.plus(0.4, 0.0), zoom: 2.0))
    and not is_pale(color_on(tab, middle_of_block(60).plus(0.4, 0.0), zoom: 2.0))

  for _ in 0..8 { tab.scroll_by(css("canvas"), 0.0, 120.0) }
  watch(tab, 1s)
  expect has_desk(tab, 60) and tab.is_disabled("Zoom out")
}

import test_tabs { wait }
import ../viewer {
  Point, color_on, colors_along_row, has_no_green, has_saved, is_green, is_hazard_striped, is_pale,
  open_warehouse, paint_row, watch,
}
import ../warehouse/aisles { Aisles }
import ../warehouse/desks { DeskId }
import ../warehouse/links { Arrow }
import ../warehouse/places { AisleNumber }
import ../warehouse/sample_plans { top_rows }

test "the keys move any desk to any block, just as the mouse does" (
  desk: DeskId,
  block: grid.Block,
) {
  var by_mouse = open_world(), by_keys = copy by_mouse
  path = [by_mouse.house.desks[desk].block, block].map(shapes.center_of_block)
  by_mouse.drag(:move, path)
  by_keys.drag_by_keys(:move, path)
  expect by_keys.house.desks.map(each_desk => each_desk.next_block)
    == by_mouse.house.desks.map(each_desk => each_desk.next_block)
  expect by_keys.notices == by_mouse.notices
  expect by_keys.house.desks[desk].claims(block) == by_keys.notices.is_empty()
}

test "the keys paint any stroke, just as the mouse does" (
  from: (AisleNumber, AisleNumber),
  to: (AisleNumber, AisleNumber),
) {
  var by_mouse = open_world(), by_keys = copy by_mouse
  path = [from, (to.0, from.1), to].map(point_of)
  by_mouse.drag(:paint, path)
  by_keys.drag_by_keys(:paint, path)
  expect by_keys.house.aisles.painted_lanes() == by_mouse.house.aisles.painted_lanes()
  expect (by_keys.report().painted_count > 0) == (from != to)
}

// The first desks, with every lane painted the way that it already runs.
fn all_painted() -> Plan {
  arrows = Plan.plain().aisles.lane_arrows().map(arrow => Arrow { ..arrow, is_painted: true })
  Plan.of(Plan.plain().blocks, Aisles.of(arrows) else never) else never
}

test "the keys and the mouse rub out just the lanes that the same stroke paints" (
  from: (AisleNumber, AisleNumber),
  to: (AisleNumber, AisleNumber),
) {
  set_time_limit(10m)
  path = [from, (to.0, from.1), to].map(point_of)
  var brush = Brush(path[0])
  along = path.flat_map(point => brush.drag_to(point))
  plan = all_painted()
  left = plan.aisles.painted_lanes()
    .filter(lane => not along.has(lane) and not along.has(lane.reversed()))
  var by_mouse = open_world(plan), by_keys = copy by_mouse
  by_mouse.drag(:rub, path)
  by_keys.drag_by_keys(:rub, path)
  expect by_mouse.house.aisles.painted_lanes() == left and by_keys.plan() == by_mouse.plan()
}

test "the marker stays on the floor and in view, at any zoom" (
  zoom: u8,
  moves: List<(Direction, AisleNumber)>,
) {
  var world = open_world()
  world.handle(:zoom(F32(zoom) / 10))
  for (direction, presses) in moves {
    for _ in 0..=presses { world.handle(:move_marker(direction)) }
    point = world.marker else panic("an arrow brings it out")
    expect shapes.square_under(point) is not none
    expect 0 < world.pixel_of(point).x < window.x and 0 < world.pixel_of(point).y < window.y
  }
}

test "putting the marker away leaves a desk that it held where it was" {
  var world = open_world()
  for input in [
    Input.use_marker(:move), :use_marker(:move), :move_marker(:east), :cancel, :release,
  ] {
    world.handle(input)
  }

  expect world.house.desks.all(desk => desk.next_block is none) and world.notices == []
}

// ## On the page

test "the keyboard alone can paint an aisle and move a desk" with test_tabs {
  set_time_limit(20m)
  tab = open_warehouse()

  // The marker appears on the middle desk, and goes half a block at a time until it holds
  // something.
  for key in ["shift+up", "g", "shift+up", "shift+right", "g"] { tab.press(key) }
  watch(tab, 200ms)
  expect is_hazard_striped(tab, 50)

  for key in ["p", "shift+up"] + List.filled(5, "shift+left") { tab.press(key) }
  for key in ["g", "shift+left", "shift+left", "g"] { tab.press(key) }
  watch(tab, 1s)
  expect colors_along_row(tab, 4).count(is_green) >= 8
    and colors_along_row(tab, 5).all(has_no_green)

  ring = [-0.636, 0.636].map(offset => Point { x: 12.5 + offset, y: 12.5 + offset })
  expect ring.all(point => is_pale(color_on(tab, point)))
  tab.press("escape")
  watch(tab, 200ms)
  expect not ring.any(point => is_pale(color_on(tab, point)))
}

test "the keyboard alone can rub out" with test_tabs {
  set_time_limit(20m)
  tab = open_warehouse()
  paint_row(tab, 0)
  for key in ["e"] + List.filled(12, "shift+up") + List.filled(11, "shift+left") { tab.press(key) }
  for key in ["g", "shift+right", "shift+right", "g"] { tab.press(key) }
  wait(500ms)
  expect tab.is_visible("9 of 40 lanes") and has_saved(tab, top_rows()[2..11])
}

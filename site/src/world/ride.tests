import test_tabs { css }
import ../viewer { has_desk, is_pale, open_warehouse, twin, watch }

test "a ride tells the story of a whole trip" {
  var house = Warehouse(1), story = List<Text>()
  house.tick()
  robot = choose_robot(house, 0)
  shelf = house.errands.of_robot[robot].shelf() else panic("it's fetching")
  while house.errands.of_robot[robot].shelf() == shelf {
    story.push_unique(ride_caption(house, robot).split(' ').list()[3])
    house.tick()
  }

  expect story == ["fetching", "bringing", "parking"]
}

// Every aisle is painted east or south where it can be, so shelves are often late and the desks
// stop calling for more.
fn snarled_world() -> World {
  var world = open_world()
  for direction in [Direction.east, Direction.south] {
    for start in 0..grid.square_count {
      if grid.is_crossing(start) { _ = world.house.paint(Lane { start, direction }) }
    }
  }

  world
}

test "the viewer can ride along while no robot is on its way to a shelf" {
  var world = snarled_world()
  while world.house.errands.of_robot.any(errand => errand is :fetch(_)) { world.advance(0.1, 1.0) }
  world.handle(:toggle_ride)
  expect world.report().ride is some(caption) and caption.contains("is bringing")
}

test "a ride through a jam goes on, and always with a robot that's at work" {
  var world = snarled_world()
  world.handle(:toggle_ride)
  for _ in 0..6000 {
    world.advance(0.1, 1.0)
    expect world.ridden is some(robot) and world.house.errands.of_robot[robot] is not :rest
  }
}

test "a stroke that's begun during a ride runs the way that it's drawn" {
  var world = open_world()
  world.handle(:toggle_ride)
  world.advance(2.0, 1.0)
  world.handle(:press(vec2(200, 178), :paint))
  for step in 1..=30 {
    world.advance(0.1, 1.0)
    world.handle(drag_by(10.0, vec2(200 + F32(step) * 10, 178)))
  }

  lanes = world.house.aisles.painted_lanes()
  expect Set.of(lanes.map(lane => lane.direction)) == Set.of([Direction.east])
}

test "a ride centers on a robot, rings it and says what it's doing, until the viewer leaves"
    with test_tabs {
  set_time_limit(20m)
  (tab, house) = (open_warehouse(), twin())
  robot = choose_robot(house, 17 * grid.width + 33)
  tab.click("Pause")
  tab.click("Ride along")
  watch(tab, 4s)
  expect tab.texts(css(".caption")) == [ride_caption(house, robot)]

  // The canvas is twelve squares high by now.
  box = tab.bounding_box(css("canvas"))
  for (x, y) in [(0.566, 0.566), (-0.566, 0.566), (0.566, -0.566), (-0.566, -0.566)] {
    expect is_pale(
      tab.color_at(
        css("canvas"),
        box.width / 2.0 + x * box.height / 12.0,
        box.height * (0.5 + y / 12.0),
      )
    )
  }

  // Its route is dotted, starting from the square after the one that it's entering.
  (position, driver) = (house.fleet.traffic.positions[robot], house.fleet.drivers[robot])
  left = if position.is_moving() { F64(driver.step_ends - house.now) / 5.0 } else { 0.0 }
  next = driver.route.last() else panic("it has some way to go")
  (across, down) =
    (F64(driver.heading.dx) * left + F64(next.dx), F64(driver.heading.dy) * left + F64(next.dy))
  expect is_pale(
    tab.color_at(
      css("canvas"),
      box.width / 2.0 + across * box.height / 12.0,
      box.height * (0.5 + down / 12.0),
    )
  )

  tab.click("Ride along")
  watch(tab, 1s)
  expect tab.count(css(".caption")) == 0 and has_desk(tab, 60)
}

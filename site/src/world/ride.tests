test "a ride tells the story of a whole trip" {
  var house = Warehouse(1), story = List<Text>()
  house.tick()
  robot = choose_robot(house, 0)
  shelf = house.errands.of_robot[robot].shelf() else panic("it's fetching")
  while house.errands.of_robot[robot].shelf() == shelf {
    story.push_unique(ride_caption(house, robot).split(' ').list()[3])
    house.tick()
  }

  expect story == ["fetching", "bringing", "parking"]
}

// Every aisle is painted east or south where it can be, so shelves are often late and the desks
// stop calling for more.
fn snarled_world() -> World {
  var world = open_world()
  for direction in [Direction.east, Direction.south] {
    for start in 0..grid.square_count {
      if grid.is_crossing(start) { _ = world.house.paint(Lane { start, direction }) }
    }
  }

  world
}

test "the viewer can ride along while no robot is on its way to a shelf" {
  var world = snarled_world()
  while world.house.errands.of_robot.any(errand => errand is :fetch(_)) { world.advance(0.1, 1.0) }
  world.handle(:toggle_ride)
  expect world.report().ride is some(caption) and caption.contains("is bringing")
}

test "a ride through a jam goes on, and always with a robot that's at work" {
  var world = snarled_world()
  world.handle(:toggle_ride)
  for _ in 0..6000 {
    world.advance(0.1, 1.0)
    expect world.ridden is some(robot) and world.house.errands.of_robot[robot] is not :rest
  }
}

test "a stroke that's begun during a ride runs the way that it's drawn" {
  var world = open_world()
  world.handle(:toggle_ride)
  world.advance(2.0, 1.0)
  world.handle(:press(vec2(200, 178), :paint))
  for step in 1..=30 {
    world.advance(0.1, 1.0)
    world.handle(drag_by(10.0, vec2(200 + F32(step) * 10, 178)))
  }

  lanes = world.house.aisles.painted_lanes()
  expect Set.of(lanes.map(lane => lane.direction)) == Set.of([Direction.east])
}

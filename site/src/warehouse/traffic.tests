// The robots stand on every second square, so robots 0 and 1 have square 1 between them.
fn spaced_out() -> Traffic {
  Traffic.new(List.filled_by(robot_count, robot => robot * 2)) else panic("they're all apart")
}

test "two robots can't step into the same square" {
  var traffic = spaced_out()
  expect traffic.start_step(0, :east)
  expect not traffic.start_step(1, :west)
}

test "a square stays taken until the robot has wholly left it" {
  var traffic = spaced_out()
  expect traffic.start_step(0, :east) and traffic.start_step(1, :south)
  traffic.finish_step(0)
  expect not traffic.start_step(0, :east)
  traffic.finish_step(1)
  expect traffic.start_step(0, :east)
}

test "a robot can't drive off the floor" {
  var traffic = spaced_out()
  expect not traffic.start_step(0, :north) and not traffic.start_step(0, :west)
}

test "robots can't begin on the same square" {
  expect Traffic.new(List.filled_by(robot_count, robot => robot % 100)) is none
}

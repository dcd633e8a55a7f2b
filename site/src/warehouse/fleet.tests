import random

// Drives every robot at once, and returns whether they all arrive within a minute.
fn all_arrive(starts: [Square], goals: [Square]) -> Bool {
  var fleet = Fleet(starts)
  aisles = Aisles()
  for now in 0..60 * ticks.ticks_per_second {
    fleet.finish_steps(now)
    for robot in fleet.standing() {
      if not fleet.is_standing_at(robot, goals[robot]) {
        fleet.drive(robot, goals[robot], aisles, [], now)
      }
    }
  }

  fleet.traffic.positions.map(position => position.from) == goals
}

test "the whole fleet crosses the floor at once, and everyone arrives" {
  var rng = random.new(1)
  spots = rng.sample(grid.all_spots(), 2 * robot_count)
  expect all_arrive(spots[..robot_count], spots[robot_count..])
}

test "a robot that waits at a door makes way for the one that has to come out" {
  // Robot 0 is at the door of robot 1's spot, and wants that spot.
  var starts = grid.all_spots().last_items(robot_count).list(), goals = copy starts
  (starts[0], starts[1]) = (2, grid.width + 2)
  (goals[0], goals[1]) = (grid.width + 2, grid.width + 9)
  expect all_arrive(starts, goals)
}

test "a ring of robots that fills a loop of aisles sorts itself out" {
  // This is the clockwise loop round the third block down on the left.
  ring = List<Square>.filled_by(grid.square_count, square => square).filter(square => {
    grid.column(square) <= 6 and 6 <= grid.row(square) <= 9 and not grid.is_spot(square)
  })

  var starts = grid.all_spots().last_items(robot_count).list(), goals = copy starts
  nearby = grid.all_spots().filter(spot => grid.column(spot) < 6 and 5 <= grid.row(spot) <= 10)
  for robot, square in ring { (starts[robot], goals[robot]) = (square, nearby[robot]) }
  expect all_arrive(starts, goals)
}

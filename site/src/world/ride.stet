// Riding along with one robot, and being told what it's doing and why.
part of world

fn World.catch_ride(edit self) {
  @put_all_away()
  @ridden = choose_robot(@house, shapes.square_nearest(@camera.center))
}

// The ride had zoomed in on a robot, so this goes back to the whole floor.
fn World.leave_ride(edit self) {
  @ridden = none
  @camera.show_whole_floor()
}

fn World.ride_on(edit self, seconds: F32) {
  robot = @ridden else return
  @camera.chase(robot_center(@house, robot, @time), seconds)

  // A robot may rest for a long while, so the viewer hops onto another.
  if @house.errands.of_robot[robot] is :rest { @catch_ride() }
}

// The nearest of the robots that have most of their trip ahead, so that the viewer sees all they
// can.
fn choose_robot(house: Warehouse, near: Square) -> RobotId {
  all_robots.min_by(robot => {
    (
      legs_done(house.errands.of_robot[robot]),
      grid.steps_between(house.fleet.square_of(robot), near),
    )
  }) else panic("there are robots")
}

table legs_done(errand: Errand) -> Int {
  :fetch(_)    => 0
  :deliver(_)  => 1
  :put_away(_) => 2
  :rest        => 3
}

fn ride_caption(house: Warehouse, robot: RobotId) -> Text {
  orders = house.trips[robot].orders_served.with_noun("order", "orders")
  doing = match house.errands.of_robot[robot] {
    :rest => "is resting"
    :fetch(shelf) => "is fetching a shelf of {contents(house, shelf)}, which serves {orders}"
    :deliver(_) => "is bringing the goods marked in white to a packer, for {orders}"
    :put_away(shelf) => "is parking the shelf {destination(house, shelf)}"
  }

  "Robot {robot + 1} {doing}."
}

fn contents(house: Warehouse, shelf: ShelfId) -> Text {
  names = [0, slots_per_shelf / 2, slots_per_shelf - 1].map(
    k => house.errands.stock.labels[first_slot(shelf) + k].title.lower_ascii()
  )
  "{names[0]}, {names[1]} and {names[2]}"
}

fn destination(house: Warehouse, shelf: ShelfId) -> Text {
  rank = house.shelf_popularity.count(other => other > house.shelf_popularity[shelf]) + 1
  district = match rank {
    1..=300 => "close to a desk"
    301..=700 => "partway out"
    else => "far from the desks"
  }

  "{district}, since it's number {rank} of 1,000 in popularity"
}

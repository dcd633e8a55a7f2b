import ./input { Tool }
import ./picture/shapes { center_of }

// The whole floor shows, at ten pixels to a square.
fn open_world() -> World {
  var world = World(1)
  world.resize(vec2(686, 356))
  world
}

fn World.pixel_of(self, point: Vec2) -> Vec2 {
  seen = @camera.view()
  (point - seen.top_left) / seen.size * vec2(686, 356)
}

fn World.click(edit self, point: Vec2) {
  @handle(:press(@pixel_of(point), :move))
  @handle(:tap(@pixel_of(point)))
}

fn World.crazes(self) -> List<Product> { Product.all.filter(product => @house.is_craze(product)) }

test "a click on a shelf that's being picked from starts a craze" {
  var world = open_world()
  dock = world.house.desks[2].dock(each(:north, :south))
  loop {
    world.advance(0.1, 1.0)
    robot = world.house.fleet.traffic.robot_on(dock) else continue
    :deliver(shelf) = copy world.house.errands.of_robot[robot] else continue
    if not world.house.fleet.is_standing_at(robot, dock) { continue }
    world.click(center_of(dock))
    expect world.take_notices() == []
    expect world.crazes() == [world.house.errands.stock.labels[shelf * 100 + 55]]
    return
  }
}

import shading { mix, white }
import ./picture/shapes { center_of }
import ./warehouse/aisles { Lane }
import ./warehouse/grid { Direction }

// The whole floor shows, at ten pixels to a square.
fn open_world() -> World {
  var world = World(1)
  world.resize(vec2(686, 356))
  world
}

fn World.pixel_of(self, point: Vec2) -> Vec2 {
  seen = @camera.view()
  (point - seen.top_left) / seen.size * vec2(686, 356)
}

fn World.click(edit self, point: Vec2) {
  @handle(:press(@pixel_of(point), :move))
  @handle(:tap(@pixel_of(point)))
}

fn World.crazes(self) -> List<Product> { Product.all.filter(product => @house.is_craze(product)) }

fn World.drawn_shelves(self) -> List<shelves.Shelf> {
  shelves.all(@house, List.filled(Product.all.size, white), @time)
}

test "a click on a shelf that's being picked from starts a craze" {
  var world = open_world()
  dock = world.house.desks[2].dock(each(:north, :south))
  loop {
    world.advance(0.1, 1.0)
    robot = world.house.fleet.traffic.robot_on(dock) else continue
    :deliver(shelf) = copy world.house.errands.of_robot[robot] else continue
    if not world.house.fleet.is_standing_at(robot, dock) { continue }
    world.click(center_of(dock))
    expect world.take_notices() == []
    expect world.crazes() == [world.house.errands.stock.labels[shelf * 100 + 55]]
    return
  }
}

test "a click on any good that's drawn starts a craze for that very product" {
  var world = open_world()
  world.advance(each(0.0, 0.51, 7.28, 40.05), 1.0)
  for shelf in world.drawn_shelves() {
    for slot in shelf.first_slot..shelf.first_slot + 100 {
      on_tray = vec2(F32(slot % 10), F32(slot / 10 % 10)) - 4.5
      world.click(shelf.center + on_tray * mix(0.081, 0.0882, shelf.lift))
      product = copy world.house.errands.stock.labels[slot]
      expect world.crazes() == [product]
      world.handle(:toggle_craze(product))
    }
  }
}

test "a press takes a desk just where one is drawn, and a click on bare floor does nothing" {
  var world = open_world()
  drawn = world.drawn_shelves()
  for square in 0..grid.square_count {
    point = center_of(square)
    desk = world.house.desks.find_where(
      desk => shapes.box(point - shapes.center_of_block(desk.block), vec2(2.46, 0.96), 0) < 0
    )
    world.handle(:press(world.pixel_of(point), :move))
    expect (if world.hand is :holding(grip) { some(Int(grip.desk)) } else { none }) == desk

    if drawn.any(shelf => (shelf.center - point).max_abs_component() < 0.55) { continue }
    world.click(point)
    expect world.crazes() == []
  }
}

// Every aisle is painted east or south where it can be, so shelves are often late and the desks
// stop calling for more.
fn snarled_world() -> World {
  var world = open_world()
  for direction in [Direction.east, Direction.south] {
    for start in 0..grid.square_count {
      if grid.is_crossing(start) { _ = world.house.paint(Lane { start, direction }) }
    }
  }

  world
}

test "the viewer can ride along while no robot is on its way to a shelf" {
  var world = snarled_world()
  while world.house.errands.of_robot.any(errand => errand is :fetch(_)) { world.advance(0.1, 1.0) }
  world.handle(:toggle_ride)
  expect world.report().ride is some(caption) and caption.contains("is bringing")
}

test "a ride through a jam goes on, and always with a robot that's at work" {
  var world = snarled_world()
  world.handle(:toggle_ride)
  for _ in 0..6000 {
    world.advance(0.1, 1.0)
    expect world.ridden is some(robot) and world.house.errands.of_robot[robot] is not :rest
  }
}

fn drag_by(dx: F64, to: Vec2) -> Input {
  :gesture(Motion { x: F64(to.x), y: F64(to.y), dx, pointer_count: 1 })
}

test "a stroke that's begun during a ride runs the way that it's drawn" {
  var world = open_world()
  world.handle(:toggle_ride)
  world.advance(2.0, 1.0)
  world.handle(:press(vec2(200, 178), :paint))
  for step in 1..=30 {
    world.advance(0.1, 1.0)
    world.handle(drag_by(10.0, vec2(200 + F32(step) * 10, 178)))
  }

  lanes = world.house.aisles.painted_lanes()
  expect Set.of(lanes.map(lane => lane.direction)) == Set.of([Direction.east])
}

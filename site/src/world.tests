// The tests of world/ can use these helpers too.
import random { Rng }
import shading { white }
import ./picture/shapes { center_of }
import ./warehouse/places { crossing_at }

// The whole floor shows, at ten pixels to a square.
const window = vec2(686, 356)

fn open_world(plan: Plan = Plan.plain()) -> World {
  var world = World(plan)
  world.resize(window)
  world
}

fn World.pixel_of(self, point: Vec2) -> Vec2 {
  seen = @camera.view()
  (point - seen.top_left) / seen.size * window
}

// The middle of a crossing, which is given by its column and row.
fn point_of(crossing: (Int, Int)) -> Vec2 { center_of(crossing_at(crossing.0, crossing.1)) }

fn drag_by(dx: F64, to: Vec2) -> Input {
  :gesture(Motion { x: F64(to.x), y: F64(to.y), dx, pointer_count: 1 })
}

fn World.click(edit self, point: Vec2, tool: Tool = :move) {
  @handle(:press(@pixel_of(point), tool))
  @handle(:tap(@pixel_of(point), tool))
}

// Presses the mouse at the first point, and moves it through the rest without letting go.
fn World.hold(edit self, tool: Tool, path: [Vec2]) {
  @handle(:press(@pixel_of(path[0]), tool))
  for point in path { @handle(drag_by(0.0, @pixel_of(point))) }
}

fn World.drag(edit self, tool: Tool, path: [Vec2]) {
  @hold(tool, path)
  @handle(:release)
}

fn World.stroke(edit self, tool: Tool, crossings: [(Int, Int)]) {
  @drag(tool, crossings.map(point_of))
}

// The plain floor, after a stroke of the brush along each path of crossings.
fn painted(paths: [List<(Int, Int)>]) -> World {
  var world = open_world()
  for path in paths { world.stroke(:paint, path) }
  world
}

fn World.crazes(self) -> List<Product> { Product.all.filter(product => @house.is_craze(product)) }

fn World.drawn_shelves(self) -> List<shelves.Shelf> {
  shelves.all(@house, List.filled(Product.all.size, white), @time)
}

// Drags through these points by keys. The marker appears in the middle of the floor.
fn World.drag_by_keys(edit self, tool: Tool, path: [Vec2]) {
  @handle(:use_marker(tool))
  @press_arrows((path[0] - vec2(33.5, 17)) / vec2(3, 1.5))
  @handle(:use_marker(tool))
  for leg in 1..path.size { @press_arrows((path[leg] - path[leg - 1]) / vec2(6, 3)) }
  @handle(:use_marker(tool))
}

fn World.press_arrows(edit self, steps: Vec2) {
  for direction in Direction.all {
    for _ in 0..steps.dot(motion.toward(direction)).round().to_int_clamped(0, 99) {
      @handle(:move_marker(direction))
    }
  }
}

fn World.finish_shift(edit self) -> Outcome {
  while @is_in_shift() { @advance(0.25, 5.0) }
  @take_outcome() else panic("its time ran out")
}

// Any input at all, even one that's out of turn or off the canvas.
fn World.draw_input(self, edit rng: Rng) -> Input {
  desk = @house.desks[rng.below(@house.desks.size)]
  pixel = if rng.below(4) == 0 {
    @pixel_of(shapes.center_of_block(desk.block))
  } else {
    vec2(F32(rng.between(-200, 900)), F32(rng.between(-200, 600)))
  }

  (tool, factor) = (Tool.all[rng.below(3)], [0.0, 0.5, 2.0, 1e6][rng.below(4)])
  match rng.below(41) {
    0..=5 => :press(pixel, tool)
    6..=17 => drag_by(F64(rng.between(-900, 900)), pixel)
    18..=21 => :release
    22..=28 => :move_marker(Direction.all[rng.below(4)])
    29..=32 => :use_marker(tool)
    33 => :tap(pixel, tool)
    34 => :cancel
    35 => :zoom(F32(factor))
    36 => :gesture(Motion { x: F64(pixel.x), y: F64(pixel.y), scale: factor })
    37 => :toggle_ride
    38 => :toggle_craze(Product.all[rng.below(Product.all.size)])
    39 => :empty_hand
    else => :clear_paint
  }
}

test "no jumble of inputs panics, loses the floor or stops the shipping" {
  set_time_limit(5m)
  var world = open_world(), rng = random.new(each(0..8))
  for _ in 0..6 {
    shipped_before = world.house.orders.shipped_count
    for _ in 0..600 {
      world.handle(world.draw_input(edit rng))
      world.advance(rng.float() / 4.0, [0.0, 0.2, 1.0, 5.0][rng.below(4)])
      expect shapes.square_under(world.camera.center) is not none
    }

    report = world.report()
    expect report.on_shelves + report.in_orders == 100_000 and world.drawn_shelves().size == 1000
    expect world.house.orders.shipped_count - shipped_before > 200
  }
}

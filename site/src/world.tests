import random { Rng }
import shading { mix, white }
import ./best { Best }
import ./picture/shapes { center_of }
import ./spelling { read_plan }
import ./warehouse/aisles { Aisles, Lane }
import ./warehouse/desks { DeskId }
import ./warehouse/grid { Direction }
import ./warehouse/links { Arrow }
import ./warehouse/places { AisleNumber, crossing_at, lane_from }
import ./warehouse/sample_plans {
  corner_blocks, older_plans, round_the_desks, top_rows, with_desks_on, with_paint,
}
import ./warehouse/shift { outcome_of }

// The whole floor shows, at ten pixels to a square.
const window = vec2(686, 356)

fn open_world(plan: Plan = Plan.plain()) -> World {
  var world = World(plan)
  world.resize(window)
  world
}

fn World.pixel_of(self, point: Vec2) -> Vec2 {
  seen = @camera.view()
  (point - seen.top_left) / seen.size * window
}

// The middle of a crossing, which is given by its column and row.
fn point_of(crossing: (Int, Int)) -> Vec2 { center_of(crossing_at(crossing.0, crossing.1)) }

fn drag_by(dx: F64, to: Vec2) -> Input {
  :gesture(Motion { x: F64(to.x), y: F64(to.y), dx, pointer_count: 1 })
}

fn World.click(edit self, point: Vec2, tool: Tool = :move) {
  @handle(:press(@pixel_of(point), tool))
  @handle(:tap(@pixel_of(point), tool))
}

// Presses the mouse at the first point, and moves it through the rest without letting go.
fn World.hold(edit self, tool: Tool, path: [Vec2]) {
  @handle(:press(@pixel_of(path[0]), tool))
  for point in path { @handle(drag_by(0.0, @pixel_of(point))) }
}

fn World.drag(edit self, tool: Tool, path: [Vec2]) {
  @hold(tool, path)
  @handle(:release)
}

fn World.stroke(edit self, tool: Tool, crossings: [(Int, Int)]) {
  @drag(tool, crossings.map(point_of))
}

// The plain floor, after a stroke of the brush along each path of crossings.
fn painted(paths: [List<(Int, Int)>]) -> World {
  var world = open_world()
  for path in paths { world.stroke(:paint, path) }
  world
}

fn World.crazes(self) -> List<Product> { Product.all.filter(product => @house.is_craze(product)) }

fn World.drawn_shelves(self) -> List<shelves.Shelf> {
  shelves.all(@house, List.filled(Product.all.size, white), @time)
}

test "a click on a shelf that's being picked from starts a craze" {
  var world = open_world()
  dock = world.house.desks[2].dock(each(:north, :south))
  loop {
    world.advance(0.1, 1.0)
    robot = world.house.fleet.traffic.robot_on(dock) else continue
    :deliver(shelf) = copy world.house.errands.of_robot[robot] else continue
    if not world.house.fleet.is_standing_at(robot, dock) { continue }
    world.click(center_of(dock))
    expect world.take_notices() == []
    expect world.crazes() == [world.house.errands.stock.labels[shelf * 100 + 55]]
    return
  }
}

test "a click on any good that's drawn starts a craze for that very product" {
  var world = open_world()
  world.advance(each(0.0, 0.51, 7.28, 40.05), 1.0)
  for shelf in world.drawn_shelves() {
    for slot in shelf.first_slot..shelf.first_slot + 100 {
      on_tray = vec2(F32(slot % 10), F32(slot / 10 % 10)) - 4.5
      world.click(shelf.center + on_tray * mix(0.081, 0.0882, shelf.lift))
      product = copy world.house.errands.stock.labels[slot]
      expect world.crazes() == [product]
      world.handle(:toggle_craze(product))
    }
  }
}

test "a press takes a desk just where one is drawn, and a click on bare floor does nothing" {
  var world = open_world()
  drawn = world.drawn_shelves()
  for square in 0..grid.square_count {
    point = center_of(square)
    desk = world.house.desks.find_where(
      desk => shapes.box(point - shapes.center_of_block(desk.block), vec2(2.46, 0.96), 0) < 0
    )
    world.handle(:press(world.pixel_of(point), :move))
    expect (if world.hand is :holding(grip) { some(Int(grip.desk)) } else { none }) == desk

    if drawn.any(shelf => (shelf.center - point).max_abs_component() < 0.55) { continue }
    world.click(point)
    expect world.crazes() == []
  }
}

// Every aisle is painted east or south where it can be, so shelves are often late and the desks
// stop calling for more.
fn snarled_world() -> World {
  var world = open_world()
  for direction in [Direction.east, Direction.south] {
    for start in 0..grid.square_count {
      if grid.is_crossing(start) { _ = world.house.paint(Lane { start, direction }) }
    }
  }

  world
}

test "the viewer can ride along while no robot is on its way to a shelf" {
  var world = snarled_world()
  while world.house.errands.of_robot.any(errand => errand is :fetch(_)) { world.advance(0.1, 1.0) }
  world.handle(:toggle_ride)
  expect world.report().ride is some(caption) and caption.contains("is bringing")
}

test "a ride through a jam goes on, and always with a robot that's at work" {
  var world = snarled_world()
  world.handle(:toggle_ride)
  for _ in 0..6000 {
    world.advance(0.1, 1.0)
    expect world.ridden is some(robot) and world.house.errands.of_robot[robot] is not :rest
  }
}

test "a stroke that's begun during a ride runs the way that it's drawn" {
  var world = open_world()
  world.handle(:toggle_ride)
  world.advance(2.0, 1.0)
  world.handle(:press(vec2(200, 178), :paint))
  for step in 1..=30 {
    world.advance(0.1, 1.0)
    world.handle(drag_by(10.0, vec2(200 + F32(step) * 10, 178)))
  }

  lanes = world.house.aisles.painted_lanes()
  expect Set.of(lanes.map(lane => lane.direction)) == Set.of([Direction.east])
}

// Drags through these points by keys. The marker appears in the middle of the floor.
fn World.drag_by_keys(edit self, tool: Tool, path: [Vec2]) {
  @handle(:use_marker(tool))
  @press_arrows((path[0] - vec2(33.5, 17)) / vec2(3, 1.5))
  @handle(:use_marker(tool))
  for leg in 1..path.size { @press_arrows((path[leg] - path[leg - 1]) / vec2(6, 3)) }
  @handle(:use_marker(tool))
}

fn World.press_arrows(edit self, steps: Vec2) {
  for direction in Direction.all {
    for _ in 0..steps.dot(motion.toward(direction)).round().to_int_clamped(0, 99) {
      @handle(:move_marker(direction))
    }
  }
}

test "the keys move any desk to any block, just as the mouse does" (
  desk: DeskId,
  block: grid.Block,
) {
  var by_mouse = open_world(), by_keys = copy by_mouse
  path = [by_mouse.house.desks[desk].block, block].map(shapes.center_of_block)
  by_mouse.drag(:move, path)
  by_keys.drag_by_keys(:move, path)
  expect by_keys.house.desks.map(each_desk => each_desk.next_block)
    == by_mouse.house.desks.map(each_desk => each_desk.next_block)
  expect by_keys.notices == by_mouse.notices
  expect by_keys.house.desks[desk].claims(block) == by_keys.notices.is_empty()
}

test "the keys paint any stroke, just as the mouse does" (
  from: (AisleNumber, AisleNumber),
  to: (AisleNumber, AisleNumber),
) {
  var by_mouse = open_world(), by_keys = copy by_mouse
  path = [from, (to.0, from.1), to].map(point_of)
  by_mouse.drag(:paint, path)
  by_keys.drag_by_keys(:paint, path)
  expect by_keys.house.aisles.painted_lanes() == by_mouse.house.aisles.painted_lanes()
  expect (by_keys.report().painted_count > 0) == (from != to)
}

test "the marker stays on the floor and in view, at any zoom" (
  zoom: u8,
  moves: List<(Direction, AisleNumber)>,
) {
  var world = open_world()
  world.handle(:zoom(F32(zoom) / 10))
  for (direction, presses) in moves {
    for _ in 0..=presses { world.handle(:move_marker(direction)) }
    point = world.marker else panic("an arrow brings it out")
    expect shapes.square_under(point) is not none
    expect 0 < world.pixel_of(point).x < window.x and 0 < world.pixel_of(point).y < window.y
  }
}

test "putting the marker away leaves a desk that it held where it was" {
  var world = open_world()
  for input in [
    Input.use_marker(:move), :use_marker(:move), :move_marker(:east), :cancel, :release,
  ] {
    world.handle(input)
  }

  expect world.house.desks.all(desk => desk.next_block is none) and world.notices == []
}

// Any input at all, even one that's out of turn or off the canvas.
fn World.draw_input(self, edit rng: Rng) -> Input {
  desk = @house.desks[rng.below(@house.desks.size)]
  pixel = if rng.below(4) == 0 {
    @pixel_of(shapes.center_of_block(desk.block))
  } else {
    vec2(F32(rng.between(-200, 900)), F32(rng.between(-200, 600)))
  }

  (tool, factor) = (Tool.all[rng.below(3)], [0.0, 0.5, 2.0, 1e6][rng.below(4)])
  match rng.below(41) {
    0..=5 => :press(pixel, tool)
    6..=17 => drag_by(F64(rng.between(-900, 900)), pixel)
    18..=21 => :release
    22..=28 => :move_marker(Direction.all[rng.below(4)])
    29..=32 => :use_marker(tool)
    33 => :tap(pixel, tool)
    34 => :cancel
    35 => :zoom(F32(factor))
    36 => :gesture(Motion { x: F64(pixel.x), y: F64(pixel.y), scale: factor })
    37 => :toggle_ride
    38 => :toggle_craze(Product.all[rng.below(Product.all.size)])
    39 => :empty_hand
    else => :clear_paint
  }
}

test "no jumble of inputs panics, loses the floor or stops the shipping" {
  set_time_limit(5m)
  var world = open_world(), rng = random.new(each(0..8))
  for _ in 0..6 {
    shipped_before = world.house.orders.shipped_count
    for _ in 0..600 {
      world.handle(world.draw_input(edit rng))
      world.advance(rng.float() / 4.0, [0.0, 0.2, 1.0, 5.0][rng.below(4)])
      expect shapes.square_under(world.camera.center) is not none
    }

    report = world.report()
    expect report.on_shelves + report.in_orders == 100_000 and world.drawn_shelves().size == 1000
    expect world.house.orders.shipped_count - shipped_before > 200
  }
}

// ## Shifts

const refusal = "The plan and the crazes can't be changed during a shift."

fn World.finish_shift(edit self) -> Outcome {
  while @is_in_shift() { @advance(0.25, 5.0) }
  @take_outcome() else panic("its time ran out")
}

test "a shift goes the same after a craze, with a pause, a ride and every change refused" {
  var world = open_world()
  world.handle(:toggle_craze(:coffee))
  world.advance(120.0, 1.0)
  world.handle(:toggle_shift)
  expect world.crazes() == []
    and world.report().shift == ShiftReport { seconds_left: 180, shipped: 0 }

  world.advance(14.0, 5.0)
  world.advance(9.0, 0.0)
  world.drag(:move, [60, 16].map(shapes.center_of_block))
  expect world.take_notices() == [refusal]
  world.drag(:paint, [vec2(24, 12.5), vec2(12, 12.5)])
  expect world.take_notices() == [refusal]
  world.click(world.drawn_shelves()[0].center)
  expect world.take_notices() == [refusal]

  world.handle(:move_marker(:east))
  for input in [
    Input.toggle_craze(:anchors),
    :toggle_craze(:tents),
    :clear_paint,
    :use_marker(:move),
    :use_marker(:paint),
    :choose_plan(with_desks_on(corner_blocks)),
  ] {
    world.handle(input)
    expect world.take_notices() == [refusal] and world.crazes() == [Product.anchors]
  }

  world.handle(:toggle_ride)
  expect world.finish_shift() == outcome_of(Plan.plain()) and world.report().ride is not none

  // It runs on in free play.
  world.handle(:toggle_craze(:tents))
  world.advance(1.0, 1.0)
  expect world.house.now > 5400
    and world.crazes() == [Product.tents]
    and world.take_outcome() is none
}

test "no jumble of inputs, speeds and frame rates changes how a shift goes" {
  set_time_limit(5m)
  var world = open_world(), rng = random.new(each(0..6))
  for _ in 0..rng.below(200) {
    if world.report().painted_count < 15 { world.handle(world.draw_input(edit rng)) }
    world.advance(rng.float() / 4.0, 1.0)
  }

  plan = world.house.plan()
  world.handle(:toggle_shift)
  while world.is_in_shift() {
    world.handle(world.draw_input(edit rng))
    world.advance(rng.float() / 4.0, [0.0, 0.2, 1.0, 5.0][rng.below(4)])
  }

  expect world.take_outcome() == outcome_of(plan)
}

test "a shift with too much paint is refused, and disturbs nothing" {
  var world = open_world(with_paint(top_rows()))
  world.handle(:press(vec2(0, 0), :paint))
  before = world.report()
  world.handle(:toggle_shift)
  expect world.take_notices() == ["A shift allows 40 painted lanes, and this plan has 4 too many."]
  expect world.report() == before and world.house.now == 330 and world.hand is :painting(_)
}

test "a shift that's abandoned with a second left has no outcome, and the warehouse runs on" {
  var world = open_world(with_paint(top_rows()[..40]))
  world.handle(:toggle_shift)
  world.advance(179.0, 1.0)
  expect world.report().shift?.seconds_left == 1
  world.handle(:toggle_shift)
  world.advance(5.0, 1.0)
  expect world.take_outcome() is none
    and world.report().shift is none
    and world.house.now == 184 * 30
}

test "desks that were sent to a corner are there from a shift's first moment, in any order" {
  var world = open_world()
  for desk, block in each(corner_blocks, [12, 22, 0, 11, 1]) {
    world.drag(:move, [world.house.desks[desk].block, block].map(shapes.center_of_block))
  }

  world.handle(:toggle_shift)
  expect world.house.now == 0 and world.house.desks.map(desk => desk.block) == corner_blocks
  expect world.finish_shift() == outcome_of(with_desks_on(corner_blocks))
}

test "a shift drops a desk, the brush or the eraser unused" {
  var world = open_world()
  world.handle(:press(world.pixel_of(shapes.center_of_block(60)), each(:move, :paint, :rub)))
  if world.hand is :holding(_) { world.handle(drag_by(0.0, vec2(100, 100))) }
  world.handle(:toggle_shift)
  world.handle(drag_by(0.0, vec2(50, 50)))
  world.handle(:release)
  expect world.is_in_shift() and world.house.plan() == Plan.plain() and world.notices == []
}

test "choosing a plan starts the warehouse afresh with it, in free play and with an empty hand" {
  var world = open_world()
  world.handle(:toggle_craze(:coffee))
  world.handle(:press(world.pixel_of(shapes.center_of_block(60)), :move))
  world.handle(:choose_plan(with_desks_on(corner_blocks)))
  world.handle(:release)
  expect world.plan() == with_desks_on(corner_blocks) and not world.is_in_shift()
  expect world.house.now == 0 and world.crazes() == [] and world.report().in_orders == 0
}

// ## Rubbing out

const still_turned = "The paint is off, but turning that lane back now would make a dead end."

test "a click rubs out just the lane under it, at once, and the warehouse carries on" {
  var world = open_world(with_paint(top_rows()[..11]))
  world.click(vec2(15.5, 0.5), :rub)
  expect world.plan() == with_paint(top_rows()[..2] + top_rows()[3..11])
  expect world.report().painted_count == 10 and world.notices == [] and world.house.now == 330
}

test "four lanes rubbed out either way bring 44 down to the 40 that score 3,371" {
  var world = open_world(with_paint(top_rows()))
  world.stroke(:rub, each([(0, 3), (4, 3)], [(4, 3), (0, 3)]))
  expect world.plan() == with_paint(top_rows()[..33] + top_rows()[37..])
  expect world.report().painted_count == 40
  world.handle(:toggle_shift)
  expect world.finish_shift().score == 3371
}

test "a lane that was painted backward runs the plain way again, and scores as the plain floor" {
  var world = open_world()
  world.stroke(:paint, [(5, 5), (6, 5)])
  expect world.house.aisles.lanes().count(lane => not Plan.plain().aisles.runs(lane)) == 1
  world.handle(:toggle_shift)
  expect world.finish_shift().score == 3293

  world.click(vec2(33.5, 15.5), :rub)
  expect world.plan() == Plan.plain() and world.report().painted_count == 0
  world.handle(:toggle_shift)
  expect world.finish_shift().score == 3253
}

test "the eraser does nothing to a row that it crosses, or on a click on anything but paint" {
  var world = open_world(with_paint(top_rows()[11..22]))
  (plan, drivers) = (world.plan(), copy world.house.fleet.drivers)
  world.stroke(:rub, [(2, 0), (2, 11)])
  world.drag(:rub, [vec2(3.4, 1.5), vec2(4.6, 5.5)])
  for square in 0..grid.square_count {
    if grid.row(square) != 3 or grid.is_crossing(square) { world.click(center_of(square), :rub) }
  }

  // Nor does a click whose press was called off.
  world.handle(:tap(world.pixel_of(world.drawn_shelves()[0].center), :rub))
  expect world.plan() == plan and world.house.fleet.drivers == drivers
  expect world.report().painted_count == 11 and world.crazes() == [] and world.notices == []
}

test "a drag that stays on one lane rubs it out, unless a second finger calls it off" {
  var world = open_world(with_paint(top_rows()[..1]))
  world.handle(:press(world.pixel_of(vec2(3, 0.5)), :rub))
  world.handle(:cancel)
  world.handle(:release)
  expect world.report().painted_count == 1
  world.drag(:rub, [vec2(3, 0.5), vec2(3.8, 0.5)])
  expect world.plan() == Plan.plain()
}

test "a lane that can't turn back loses its paint, and the viewer is told why" {
  var world = open_world()
  world.stroke(:paint, [(1, 0), (0, 0), (0, 1)])
  world.click(vec2(3.5, 0.5), :rub)
  expect world.house.aisles.painted_lanes() == [lane_from(0, 0, :south)]
  expect world.take_notices() == [still_turned]
  world.click(vec2(0.5, 2), :rub)
  expect world.plan() == Plan.plain() and world.notices == []
}

// The first desks, with every lane painted the way that it already runs.
fn all_painted() -> Plan {
  arrows = Plan.plain().aisles.lane_arrows().map(arrow => Arrow { ..arrow, is_painted: true })
  Plan.of(Plan.plain().blocks, Aisles.of(arrows) else never) else never
}

test "the keys and the mouse rub out just the lanes that the same stroke paints" (
  from: (AisleNumber, AisleNumber),
  to: (AisleNumber, AisleNumber),
) {
  set_time_limit(10m)
  path = [from, (to.0, from.1), to].map(point_of)
  var brush = Brush(path[0])
  along = path.flat_map(point => brush.drag_to(point))
  plan = all_painted()
  left = plan.aisles.painted_lanes()
    .filter(lane => not along.has(lane) and not along.has(lane.reversed()))
  var by_mouse = open_world(plan), by_keys = copy by_mouse
  by_mouse.drag(:rub, path)
  by_keys.drag_by_keys(:rub, path)
  expect by_mouse.house.aisles.painted_lanes() == left and by_keys.plan() == by_mouse.plan()
}

test "rubbing out is refused during a shift, by a click, a stroke or the keys" {
  var world = open_world(with_paint(round_the_desks()))
  world.handle(:toggle_shift)
  world.click(vec2(33.5, 15.5), :rub)
  expect world.take_notices() == [refusal]
  world.stroke(:rub, [(5, 5), (6, 5)])
  expect world.take_notices() == [refusal]
  world.drag_by_keys(:rub, [(5, 5), (6, 5)].map(point_of))
  expect world.take_notices() == [refusal]
  expect world.plan() == with_paint(round_the_desks()) and world.finish_shift().score == 3458
}

// ## The same paint

test "trying a lane and rubbing it out gives the plan back, and its score" {
  var world = painted([[(0, 4), (0, 5)]])
  world.handle(:toggle_shift)
  first = world.finish_shift()
  world.stroke(:paint, [(2, 5), (1, 5)])
  world.stroke(:rub, [(2, 5), (1, 5)])
  expect world.report().painted_count == 1 and world.plan() == first.plan
  world.handle(:toggle_shift)
  second = world.finish_shift()
  expect second == first

  var best = Best()
  for outcome in [first, second] { best.record(outcome) }
  expect best.entries.size == 1
}

test "rubbing up a wall, rubbing down it and painting just what's left all give the same arrows" {
  var world = painted([[(0, 1), (0, 5)], [(1, 3), (0, 3)]])
  world.stroke(:rub, each([(0, 4), (0, 2)], [(0, 2), (0, 4)]))
  expect world.report().painted_count == 3

  left: List<List<(Int, Int)>> = [[(0, 1), (0, 2)], [(0, 4), (0, 5)], [(1, 3), (0, 3)]]
  for order in [[0, 1, 2], [0, 2, 1], [1, 0, 2], [1, 2, 0], [2, 0, 1], [2, 1, 0]] {
    expect painted(order.map(index => left[index])).plan() == world.plan()
  }
}

test "paint is taken in either order if unpainted lanes can make way, and refused if they can't" {
  var world = painted([[(0, 4), (1, 4)], [(0, 3), (0, 5)]])
  expect world.report().painted_count == 3 and world.notices == []
  expect world.plan() == painted([[(0, 3), (0, 5)], [(0, 4), (1, 4)]]).plan()

  world.handle(:clear_paint)
  world.stroke(:paint, [(1, 0), (0, 0)])
  world.stroke(:paint, [(0, 1), (0, 0)])
  expect world.report().painted_count == 1 and world.notices == ["That would make a dead end."]
}

test "a stroke that rubs out both lanes of a corner leaves the plain floor, with no notice" {
  corner: List<(Int, Int)> = [(1, 0), (0, 0), (0, 1)]
  var world = painted([corner])
  world.stroke(:rub, corner)
  expect world.plan() == Plan.plain() and world.notices == []

  world.stroke(:paint, corner)
  world.stroke(:rub, corner[..2])
  expect world.house.aisles.runs(lane_from(1, 0, :west))
  expect world.report().painted_count == 1 and world.notices == [still_turned]
}

test "the notice comes as a stroke ends, however it ends, if a lane that it rubbed is still turned" {
  set_time_limit(5m)
  var world = open_world(), rng = random.new(each(0..4)), told = 0
  ending = each(
    Input.release,
    :cancel,
    :empty_hand,
    :toggle_ride,
    :move_marker(:east),
    :use_marker(:rub),
    :tap(vec2(0, 0), :rub),
    :press(vec2(0, 0), :move),
    :press(vec2(0, 0), :rub),
  )
  for _ in 0..30 {
    paths = List.filled_by(5, _ => List.filled_by(4, _ => (rng.below(3), rng.below(3))))
    world.handle(:clear_paint)
    for path in paths[1..] { world.stroke(:paint, path) }
    _ = world.take_notices()
    before = world.house.aisles
    world.hold(:rub, paths[0].map(point_of))
    expect world.notices == []

    world.handle(ending)
    (after, plain) = (world.house.aisles, Aisles())
    is_any_turned = before.painted_lanes()
      .any(lane => not after.has_paint(lane) and after.runs(lane) != plain.runs(lane))
    expect world.notices == if is_any_turned { [still_turned] } else { [] }
    if is_any_turned { told += 1 }
  }

  expect 0 < told < 30
}

test "a shift that begins in the middle of a stroke ends it, with its notice" {
  var world = painted([[(1, 0), (0, 0), (0, 1)]])
  world.hold(:rub, [(1, 0), (0, 0)].map(point_of))
  world.handle(:toggle_shift)
  expect world.is_in_shift() and world.notices == [still_turned]
}

test "choosing a plan in the middle of a stroke says nothing of the lanes that it rubbed" {
  var world = painted([[(1, 0), (0, 0), (0, 1)]])
  plan = world.plan()
  world.hold(:rub, [(1, 0), (0, 0)].map(point_of))
  expect world.report().painted_count == 1
  world.handle(:choose_plan(plan))
  world.handle(:release)
  expect world.plan() == plan and world.notices == []
}

test "an older plan keeps its arrows and its score, until its paint is changed" {
  (text, score) = older_plans[each(0, 1)]
  plan = read_plan(text) else panic("it's sound")
  var world = open_world(plan)
  world.stroke(:paint, [(0, 4), (0, 5)])
  world.stroke(:rub, [(0, 4), (3, 4)])
  world.handle(:toggle_shift)
  expect world.finish_shift().score == score and world.plan() == plan

  world.drag(:move, [60, 16].map(shapes.center_of_block))
  expect world.plan().aisles == plan.aisles and world.notices == []

  world.stroke(:paint, [(8, 8), (9, 8)])
  expect world.plan().aisles == painted([[(0, 4), (0, 5)], [(8, 8), (9, 8)]]).plan().aisles
}

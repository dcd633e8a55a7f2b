import shading { mix }
import ../best { Best }
import ../picture/shapes { center_of }
import ../spelling { read_plan }
import ../warehouse/sample_plans { older_plans }

// ## Clicks and desks

test "a click on a shelf that's being picked from starts a craze" {
  var world = open_world()
  dock = world.house.desks[2].dock(each(:north, :south))
  loop {
    world.advance(0.1, 1.0)
    robot = world.house.fleet.traffic.robot_on(dock) else continue
    :deliver(shelf) = copy world.house.errands.of_robot[robot] else continue
    if not world.house.fleet.is_standing_at(robot, dock) { continue }
    world.click(center_of(dock))
    expect world.take_notices() == []
    expect world.crazes() == [world.house.errands.stock.labels[shelf * 100 + 55]]
    return
  }
}

test "a click on any good that's drawn starts a craze for that very product" {
  var world = open_world()
  world.advance(each(0.0, 0.51, 7.28, 40.05), 1.0)
  for shelf in world.drawn_shelves() {
    for slot in shelf.first_slot..shelf.first_slot + 100 {
      on_tray = vec2(F32(slot % 10), F32(slot / 10 % 10)) - 4.5
      world.click(shelf.center + on_tray * mix(0.081, 0.0882, shelf.lift))
      product = copy world.house.errands.stock.labels[slot]
      expect world.crazes() == [product]
      world.handle(:toggle_craze(product))
    }
  }
}

test "a press takes a desk just where one is drawn, and a click on bare floor does nothing" {
  var world = open_world()
  drawn = world.drawn_shelves()
  for square in 0..grid.square_count {
    point = center_of(square)
    desk = world.house.desks.find_where(
      desk => shapes.box(point - shapes.center_of_block(desk.block), vec2(2.46, 0.96), 0) < 0
    )
    world.handle(:press(world.pixel_of(point), :move))
    expect (if world.hand is :holding(grip) { some(Int(grip.desk)) } else { none }) == desk

    if drawn.any(shelf => (shelf.center - point).max_abs_component() < 0.55) { continue }
    world.click(point)
    expect world.crazes() == []
  }
}

// ## The brush

test "trying a lane and rubbing it out gives the plan back, and its score" {
  var world = painted([[(0, 4), (0, 5)]])
  world.handle(:toggle_shift)
  first = world.finish_shift()
  world.stroke(:paint, [(2, 5), (1, 5)])
  world.stroke(:rub, [(2, 5), (1, 5)])
  expect world.report().painted_count == 1 and world.plan() == first.plan
  world.handle(:toggle_shift)
  second = world.finish_shift()
  expect second == first

  var best = Best()
  for outcome in [first, second] { best.record(outcome) }
  expect best.entries.size == 1
}

test "paint is taken in either order if unpainted lanes can make way, and refused if they can't" {
  var world = painted([[(0, 4), (1, 4)], [(0, 3), (0, 5)]])
  expect world.report().painted_count == 3 and world.notices == []
  expect world.plan() == painted([[(0, 3), (0, 5)], [(0, 4), (1, 4)]]).plan()

  world.handle(:clear_paint)
  world.stroke(:paint, [(1, 0), (0, 0)])
  world.stroke(:paint, [(0, 1), (0, 0)])
  expect world.report().painted_count == 1 and world.notices == ["That would make a dead end."]
}

test "an older plan keeps its arrows and its score, until its paint is changed" {
  (text, score) = older_plans[each(0, 1)]
  plan = read_plan(text) else panic("it's sound")
  var world = open_world(plan)
  world.stroke(:paint, [(0, 4), (0, 5)])
  world.stroke(:rub, [(0, 4), (3, 4)])
  world.handle(:toggle_shift)
  expect world.finish_shift().score == score and world.plan() == plan

  world.drag(:move, [60, 16].map(shapes.center_of_block))
  expect world.plan().aisles == plan.aisles and world.notices == []

  world.stroke(:paint, [(8, 8), (9, 8)])
  expect world.plan().aisles == painted([[(0, 4), (0, 5)], [(8, 8), (9, 8)]]).plan().aisles
}

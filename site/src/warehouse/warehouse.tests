import ../spelling { read_plan }
import ./audit { Audit, run_audited, run_for }
import ./catalog { Product }
import ./places { lane_from }
import ./sample_plans { jammed_text }
import ./shift

// How many steps from the nearest dock the parked shelves that are mostly this product are, on
// average.
fn steps_out(house: Warehouse, product: Product) -> Int {
  var steps = List<Int>()
  for shelf, home in house.parking.homes {
    if house.errands.stock.labels[shelf * 100 + 50] != product { continue }
    spot = home else continue
    steps.push(house.desks.map(desk => grid.steps_between(spot, desk.dock(:north))).min() else 0)
  }

  steps.sum() / steps.size
}

test "the warehouse passes its audit, and ships hundreds of orders a minute" {
  var house = Warehouse(each(1, 2))
  run_audited(edit house, 60)
  expect house.orders.shipped_count > 800
}

test "best sellers gather round the desks, and the worst move out" {
  var house = Warehouse(1)
  expect (steps_out(house, :coffee) - steps_out(house, :anchors)).abs() <= 2
  run_for(edit house, 150)
  expect steps_out(house, :coffee) <= 5 and steps_out(house, :anchors) >= 13
  expect house.districts.tidiness(house.parking) > 0.7
}

test "no order is passed over for long, though the dispatcher favors the many" {
  var house = Warehouse(1)
  run_for(edit house, 30)
  var waiting = house.desks.flat_map(desk => desk.open_orders())
  for _ in 0..90 {
    run_for(edit house, 1)
    waiting.retain(order => house.desks.any(desk => desk.cubby_of(order) is not none))
  }

  expect waiting.is_empty()
}

// Runs a warehouse, and returns the most seconds that any order spent at its desk meanwhile.
fn longest_wait(edit house: Warehouse, seconds: Int) -> Int {
  var waits = Map<stock.OrderId, Int>(), longest = 0
  for _ in 0..seconds {
    run_for(edit house, 1)
    open = house.desks.flat_map(desk => desk.open_orders())
    waits = Map.of(open, order => (order, (waits.get(order) else 0) + 1))
    longest = max(longest, waits.values().max() else 0)
  }

  longest
}

// The page's warehouse, half a minute after its desks were sent to these blocks.
fn after_moving_desks(blocks: [Block]) -> Warehouse {
  var house = Warehouse(1)
  run_for(edit house, 11)
  for desk, block in blocks { _ = house.move_desk(desk, block) }
  run_for(edit house, 30)
  house
}

test "no order waits three minutes, though the desks share a corner that has one way out" {
  set_time_limit(5m)
  var house = after_moving_desks([108, 109, 119, 120, 98])
  expect house.paint(lane_from(9, 11, :east)) and house.paint(lane_from(9, 10, :north))
  expect house.paint(lane_from(9, 9, :east)) and house.paint(lane_from(9, 11, :north))
  shipped_before = house.orders.shipped_count
  expect longest_wait(edit house, 10 * 60) < 180
  expect house.orders.shipped_count - shipped_before > 10 * 250
  run_audited(edit house, 120)
}

test "no order waits three minutes, wherever the desks are crowded and scribbled round" {
  set_time_limit(5m)
  (left, top) = (each(0, 4, 9), each(0, 4, 8))
  var rng = random.new(left * 11 + top)
  huddle = List<Block>.filled_by(6, k => (top + k / 2) * grid.blocks_across + left + k % 2)
  var house = after_moving_desks(rng.sample(huddle, desk_count))
  for _ in 0..30 {
    direction = grid.Direction.all[rng.below(4)]
    _ = house.paint(lane_from(left + rng.below(3), top + rng.below(4), direction))
  }

  house.start_craze(Product.all[rng.below(catalog.product_count)])
  expect longest_wait(edit house, 6 * 60) < 180
}

// README.md gives this figure.
test "the longest known wait is 232 seconds, with an older plan's arrows" {
  set_time_limit(5m)
  var house = shift.opening(read_plan(jammed_text) else panic("it's sound"))
  expect longest_wait(edit house, 10 * 60) == 232
}

test "a craze brings the worst seller in from the edges, and it moves out again afterward" {
  var house = Warehouse(1)
  run_for(edit house, 120)
  expect steps_out(house, :anchors) >= 12
  house.start_craze(:anchors)
  run_audited(edit house, 75)
  expect steps_out(house, :anchors) <= 6
  run_for(edit house, 210)
  expect steps_out(house, :anchors) >= 10
}

test "left alone, the warehouse has its first craze from 210 seconds to 285, for anchors" {
  var house = Warehouse(1)
  for now in 1..=290 * 30 {
    house.tick()
    expect Product.all.filter(product => house.is_craze(product))
      == if 210 * 30 <= now < 285 * 30 { [Product.anchors].list() } else { [] }
  }
}

test "a desk moves once robots have cleared its new block, and the warm district follows it" {
  var house = Warehouse(1)
  run_for(edit house, 120)
  expect house.move_desk(2, 5)
  run_audited(edit house, 1)
  expect house.desks[2].block == 60
  run_audited(edit house, 29)
  expect house.desks[2].block == 5 and house.desks[2].next_block is none

  run_for(edit house, 50)
  popularity_in = [16, 60].map(block => {
    shelves = grid.spots_in(block).filter_map(spot => house.parking.tenants[spot])
    shelves.sum(shelf => house.shelf_popularity[shelf]) / F64(shelves.size)
  })

  expect popularity_in[0] > 0.07 and popularity_in[1] < 0.05
}

test "a shelf takes no more returns once its desk has moved off" {
  var house = Warehouse(1), audit = Audit(), left_behind = 0
  run_for(edit house, 60)
  for hop in 0..30 {
    for desk in 0..desk_count {
      expect house.move_desk(desk, house.desks[desk].block + (if hop % 2 == 0 { 1 } else { -1 }))
    }

    while house.desks.any(desk => desk.next_block is not none) {
      blocks = house.desks.map(desk => desk.block)
      restocking = all_robots.filter(
        robot => house.errands.of_robot[robot] is :put_away(_) and house.goal_of(robot) is none
      )
      audit.tick(edit house)
      left_behind += restocking.count(robot => {
        house.desks[house.trips[robot].desk].block != blocks[house.trips[robot].desk]
      })
    }

    for _ in 0..3 * ticks_per_second { audit.tick(edit house) }
  }

  expect left_behind >= 3
}

test "a desk can't take another's block, or the one that it's moving to, and a move can be called off" {
  var house = Warehouse(1)
  expect house.move_desk(0, 0)
  expect not house.move_desk(1, 0) and not house.move_desk(1, house.desks[0].block)
  expect house.move_desk(0, house.desks[0].block) and house.desks[0].next_block is none
  expect house.move_desk(1, 0)
}

// Paints `strokes` lanes at random, over the whole floor.
fn scribble(edit house: Warehouse, edit rng: Rng, strokes: Int) {
  for _ in 0..strokes {
    start = grid.corner_of(rng.below(grid.block_count))
    _ = house.paint(Lane { start, direction: grid.Direction.all[rng.below(4)] })
  }
}

test "painting every aisle the way that it already runs speeds up the shipping" {
  var plain = Warehouse(1), painted = Warehouse(1)
  for start in 0..grid.square_count {
    for direction in grid.Direction.all {
      if grid.is_crossing(start) and plain.aisles.step(start, direction) is not none {
        expect painted.paint(Lane { start, direction })
      }
    }
  }

  run_for(edit plain, 60)
  run_for(edit painted, 60)
  expect painted.orders.shipped_count > plain.orders.shipped_count * 5 / 4
}

test "robots obey the first arrows again as soon as the paint is cleared" {
  var house = Warehouse(1), rng = random.new(1)
  for _ in 0..3 {
    scribble(edit house, edit rng, 300)
    run_audited(edit house, 10)
    house.clear_paint()
    expect house.aisles == Aisles()
    run_audited(edit house, 5)
  }
}

test "robots obey the arrows while the paint is rubbed out from under them, lane by lane" {
  set_time_limit(5m)
  var house = Warehouse(1), rng = random.new(1), audit = Audit()
  scribble(edit house, edit rng, 300)
  var lanes = house.aisles.painted_lanes()
  rng.shuffle(edit lanes)
  for lane in lanes {
    for _ in 0..5 { audit.tick(edit house) }
    house.rub_out(lane)
  }

  expect house.aisles == Aisles() and house.orders.shipped_count > 100
}

test "whatever the viewer does, the audit passes and every desk goes on shipping" {
  set_time_limit(5m)
  seed = each(0..16)
  var house = Warehouse(seed), rng = random.new(seed)
  for _ in 0..12 {
    match rng.below(5) {
      0 => house.start_craze(Product.all[rng.below(catalog.product_count)])
      1 => scribble(edit house, edit rng, 120)
      2 => house.clear_paint()
      // Half the time the desks are crowded into the top left corner.
      else => _ = house.move_desk(
        rng.below(desk_count),
        if seed % 2 == 0 {
          rng.below(grid.block_count)
        } else {
          rng.below(3) * grid.blocks_across + rng.below(2)
        },
      )
    }

    run_audited(edit house, rng.between(1, 6))
  }

  run_for(edit house, 90)
  expect house.desks.all(desk => desk.next_block is none)
  var shipped_from = Set<grid.Block>()
  for _ in 0..30 {
    run_audited(edit house, 2)
    for event in house.events {
      if event.what is :shipped(_) { shipped_from.add(event.block) }
    }
  }

  expect shipped_from.size == desk_count
}

test "half an hour on, the returns are still keeping up and the floor is still sorted" {
  set_time_limit(5m)
  var house = Warehouse(1)
  run_for(edit house, 29 * 60)
  shipped_before = house.orders.shipped_count
  run_audited(edit house, 60)
  expect house.orders.shipped_count - shipped_before > 1000
  expect house.errands.stock.slots.count(slot => slot is :empty) < 2500
  expect house.districts.tidiness(house.parking) > 0.5
}

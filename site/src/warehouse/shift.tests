import ./audit { Audit }
import ./catalog { Product }
import ./grid
import ./places { lane_from }
import ./sample_plans { corner_blocks, round_the_desks, top_rows, with_desks_on, with_paint }
import ./stock { OrderId }
import ./tally { DeskTally }
import ./traffic

pub fn outcome_of(plan: Plan) -> Outcome {
  var shift = Shift(plan) catch _ { panic("it's within the limit") }
  var house = opening(plan)
  loop {
    if shift.tick(edit house) is some(outcome) { return outcome }
  }
}

test "the plain floor scores 3,253, and its desks and its 18 parts each add up to that" {
  outcome = outcome_of(Plan.plain())
  expect outcome.score == 3253 and outcome.tally.desks.sum(desk => desk.shipped) == 3253
  expect outcome.tally.parts.size == 18 and outcome.tally.parts.sum() == 3253
  expect outcome.tally.parts == plain_parts
}

test "paint round the desks scores 3,458" {
  expect outcome_of(with_paint(round_the_desks())).score == 3458
}

// README.md's example runs `stet eval` on this module, and uses these helpers.
test "a loop round the middle desk scores 3,268" {
  lanes = [
    lane_from(6, 6, :north), lane_from(6, 5, :west), lane_from(5, 5, :south),
    lane_from(5, 6, :east),
  ]
  expect outcome_of(with_paint(lanes)).score == 3268
}

test "a shift allows 40 painted lanes, and says how many more than that there are" {
  expect Shift(with_paint(top_rows())) fails TooMuchPaint { lanes_over: 4 }
  expect Shift(with_paint(top_rows()[..41])) fails TooMuchPaint { lanes_over: 1 }
  expect Shift(with_paint(top_rows()[..40])).plan.painted_count() == 40
}

test "desks in a corner score badly, are all held back, and block the robots there" {
  (plain, crowded) = (outcome_of(Plan.plain()), outcome_of(with_desks_on(corner_blocks)))
  expect crowded.score < 2000
  most_held_back = plain.tally.desks.map(desk => desk.held_back_ticks).max() else never
  expect crowded.tally.desks.all(desk => desk.held_back_ticks > most_held_back)

  blocked = crowded.tally.blocked_ticks
  worst = List.filled_by(grid.square_count, square => square).sorted_by(square => -blocked[square])
  expect worst[..10].all(square => grid.column(square) <= 18 and grid.row(square) <= 12)
}

test "the only craze is for anchors, from one minute" {
  var shift = Shift(Plan.plain()), house = opening(Plan.plain())
  for now in 1..=5400 {
    expect (shift.tick(edit house) is none) == (now < 5400)
    expect Product.all.filter(product => house.is_craze(product))
      == if 60 * 30 <= now < 135 * 30 { [Product.anchors].list() } else { [] }
  }
}

// It runs a fresh warehouse for three minutes, with a craze for anchors from one, under audit. It
// goes by other signs than the tally does: the orders' own stages, the parcels that leave, and
// robots that stay put with somewhere to go.
test "a shift passes the audit, and its figures match an inspector's own" {
  set_time_limit(5m)
  plan = each(Plan.plain(), with_desks_on(corner_blocks), with_paint(top_rows()[..40]))
  var house = Warehouse(1, plan), audit = Audit(), opened_at = Map<OrderId, (Int, Int)>()
  var parts = List.filled(18, 0), desks = List.filled(5, DeskTally {})
  var blocked = List.filled(grid.square_count, 0)
  for now in 1..=5400 {
    goals = traffic.all_robots.map(robot => house.goal_of(robot))
    audit.tick(edit house)
    if now == 1800 { house.start_craze(:anchors) }

    for event in house.events {
      if event.time != now or event.what is not :shipped(_) { continue }
      parts[(now - 1) / 300] += 1
      desks[plan.blocks.find(event.block) else never].shipped += 1
    }

    for _, (desk, since) in opened_at {
      desks[desk].longest_wait_ticks = max(desks[desk].longest_wait_ticks, now - since)
    }

    opened_at.retain((order, _) => house.orders.stages[order] is :open(_, _))
    for order, stage in house.orders.stages {
      if stage is :open(desk, _) and not opened_at.has(order) { opened_at[order] = (desk, now) }
    }

    var is_late = List.filled(5, false)
    for robot, trip in house.trips {
      if house.errands.of_robot[robot] is :fetch(_) | :deliver(_) {
        if now - trip.sent_at > 15 * 30 { is_late[trip.desk] = true }
        if now - trip.sent_at > 30 * 30 { is_late.fill(true) }
      }

      position = house.fleet.traffic.positions[robot]
      is_just_sent = trip.sent_at == now and house.errands.of_robot[robot] is :fetch(_)
      goal = (if is_just_sent { house.goal_of(robot) } else { goals[robot] }) else continue
      if not position.is_moving() and position.to != goal and now >= trip.busy_until {
        blocked[position.to] += 1
      }
    }

    for desk in 0..5 {
      if is_late[desk] { desks[desk].held_back_ticks += 1 }
    }
  }

  outcome = outcome_of(plan)
  expect outcome.score == parts.sum() and outcome.tally.parts == parts
  expect outcome.tally.desks == desks
  expect outcome.tally.blocked_ticks == blocked
}

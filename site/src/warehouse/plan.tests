import ./audit
import ./lanes { Lane }
import ./sample_plans { corner_blocks, round_the_desks, top_rows, with_desks_on, with_paint }
import ./warehouse { Warehouse }

test "a warehouse begins with its plan in place, and passes its audit" {
  var plan = with_desks_on(corner_blocks)
  expect plan.aisles.paint(Lane { start: 6, direction: :west })
  var house = Warehouse(1, plan)
  expect house.desks.map(desk => desk.block) == corner_blocks and house.aisles == plan.aisles
  audit.run_audited(edit house, 30)
  expect house.plan() == plan
}

test "a moving desk counts where it's going, and which desk is where makes no difference" {
  var house = Warehouse(1)
  expect house.plan() == Plan.plain()
  for desk, block in corner_blocks.reversed() { expect house.move_desk(desk, block) }
  expect house.plan() == with_desks_on(corner_blocks)
}

test "a plan needs five different blocks" {
  expect Plan.of([4, 2, 9, 7, 0], Aisles())?.blocks == [0, 2, 4, 7, 9]
  expect Plan.of([4, 2, 9, 7, 4], Aisles()) is none
  expect Plan.of([4, 2, 9, 7], Aisles()) is none and Plan.of([4, 2, 9, 7, 0, 1], Aisles()) is none
}

test "only the painted lanes are counted, and not those that were turned round with them" {
  expect with_paint(round_the_desks()).painted_count() == 20
  expect with_paint(top_rows()).painted_count() == 44
  expect with_paint([Lane { start: 6, direction: :west }]).painted_count() == 1
}

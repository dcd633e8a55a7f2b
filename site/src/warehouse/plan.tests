import ./aisles { Lane }
import ./audit
import ./grid { Direction }
import ./warehouse { Warehouse }

pub fn with_desks_on(blocks: [Block]) -> Plan {
  Plan.of(blocks, Aisles()) else panic("each desk has its own block")
}

// The first desks, with these lanes painted in turn.
pub fn with_paint(lanes: [Lane]) -> Plan {
  var plan = Plan.plain()
  for lane in lanes { expect plan.aisles.paint(lane) }
  plan
}

// The four lanes round each of the first desks, each the way that it already runs.
pub fn round_the_desks() -> List<Lane> {
  Plan.plain().blocks.flat_map(block => {
    corner = grid.corner_of(block)
    below = corner + 3 * grid.width
    sides = [
      (corner, Direction.east),
      (below, Direction.east),
      (corner, Direction.south),
      (corner + 6, Direction.south),
    ]
    sides.map(((start, direction)) => as_it_runs(Lane { start, direction })).list()
  })
}

// The 44 lanes of the top four rows, each the way that it already runs.
pub fn top_rows() -> List<Lane> {
  List.filled_by(44, block => as_it_runs(Lane { start: grid.corner_of(block), direction: :east }))
}

fn as_it_runs(lane: Lane) -> Lane {
  if Aisles().step(lane.start, lane.direction) is not none { return lane }
  Lane {
    start: lane.end() else panic("it's on the floor"),
    direction: grid.opposite(lane.direction),
  }
}

// The first two blocks of each of the top two rows, and the first of the third.
pub const corner_blocks: List<Block> = [0, 1, 11, 12, 22]

test "a warehouse begins with its plan in place, and passes its audit" {
  var plan = with_desks_on(corner_blocks)
  expect plan.aisles.paint(Lane { start: 6, direction: :west })
  var house = Warehouse(1, plan)
  expect house.desks.map(desk => desk.block) == corner_blocks and house.aisles == plan.aisles
  audit.run_audited(edit house, 30)
  expect house.plan() == plan
}

test "a moving desk counts where it's going, and which desk is where makes no difference" {
  var house = Warehouse(1)
  expect house.plan() == Plan.plain()
  for desk, block in corner_blocks.reversed() { expect house.move_desk(desk, block) }
  expect house.plan() == with_desks_on(corner_blocks)
}

test "a plan needs five different blocks" {
  expect Plan.of([4, 2, 9, 7, 0], Aisles())?.blocks == [0, 2, 4, 7, 9]
  expect Plan.of([4, 2, 9, 7, 4], Aisles()) is none
  expect Plan.of([4, 2, 9, 7], Aisles()) is none and Plan.of([4, 2, 9, 7, 0, 1], Aisles()) is none
}

test "only the painted lanes are counted, and not those that were turned round with them" {
  expect with_paint(round_the_desks()).painted_count() == 20
  expect with_paint(top_rows()).painted_count() == 44
  expect with_paint([Lane { start: 6, direction: :west }]).painted_count() == 1
}

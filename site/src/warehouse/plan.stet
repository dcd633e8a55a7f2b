// A plan of the floor: where the desks stand, and every lane's direction and paint.
import ./aisles { Aisles }
import ./desks { DeskId, desk_count }
import ./grid { Block }

// The blocks are in reading order, so it makes no difference which desk was on which.
pub type Plan { pub readonly blocks: List<Block>, pub readonly aisles: Aisles }
  where blocks.size == desk_count
  claim every later: DeskId {
    every earlier in 0..later { @blocks[earlier] < @blocks[later] }
  }

// Returns none unless there's a block of its own for each desk.
pub fn Plan.of(blocks: [Block], take aisles: Aisles) -> Plan? {
  in_order = blocks.sorted()
  if in_order.size != desk_count { return none }
  for later in 1..desk_count {
    if in_order[later - 1] == in_order[later] { return none }
  }

  Plan { blocks: in_order, aisles }
}

pub fn Plan.plain() -> Plan {
  Plan { blocks: desks.first_desks().map(desk => desk.block), aisles: Aisles() }
}

pub fn Plan.painted_count(self) -> Int { @aisles.painted_lanes().size }

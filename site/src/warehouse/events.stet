// What has just happened at the desks. The warehouse only notes these so that they can be shown.
import ./catalog { SlotId }
import ./grid { Block, Square }
import ./stock { LineId }
import ./ticks { Tick, ticks_per_second }

// An event is forgotten after this long.
pub const remembered_ticks = 2 * ticks_per_second

pub type Happening =
  | packed(slot: SlotId, dock: Square, cubby: Int, line: LineId)
  | restocked(slot: SlotId)
  | shipped(cubby: Int)

// `block` is where the desk stood at the time.
pub data Event { time: Tick, block: Block, what: Happening }

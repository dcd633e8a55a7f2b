// Plans for tests to share.
import ./aisles { Aisles }
import ./grid { Block, Direction }
import ./lanes { Lane }
import ./plan { Plan }

// The first two blocks of each of the top two rows, and the first of the third.
pub const corner_blocks: List<Block> = [0, 1, 11, 12, 22]

pub fn with_desks_on(blocks: [Block]) -> Plan {
  Plan.of(blocks, Aisles()) else panic("each desk has its own block")
}

// The first desks, with these lanes painted in turn.
pub fn with_paint(lanes: [Lane]) -> Plan {
  var aisles = Aisles()
  for lane in lanes { expect aisles.paint(lane) }
  Plan.of(Plan.plain().blocks, aisles) else panic("each desk has its own block")
}

// The four lanes round each of the first desks, each the way that it already runs.
pub fn round_the_desks() -> List<Lane> {
  Plan.plain().blocks.flat_map(block => {
    corner = grid.corner_of(block)
    below = corner + 3 * grid.width
    sides = [
      (corner, Direction.east),
      (below, Direction.east),
      (corner, Direction.south),
      (corner + 6, Direction.south),
    ]
    sides.map(((start, direction)) => as_it_runs(Lane { start, direction })).list()
  })
}

// The 44 lanes of the top four rows, each the way that it already runs.
pub fn top_rows() -> List<Lane> {
  List.filled_by(44, block => as_it_runs(Lane { start: grid.corner_of(block), direction: :east }))
}

fn as_it_runs(lane: Lane) -> Lane {
  if Aisles().runs(lane) { lane } else { lane.reversed() }
}

// ## Plans as they're saved

// This is how plans are saved in people's browsers, so it has to go on being read.
pub const plain_text = "23,31,60,90,96:"
  + "enesenesenesenesenesenswnwswnwswnwswnwswnwswns".repeat(5)
  + "enesenesenesenesenesenswwwwwwwwwww"

// The top left crossing's two lanes both run into it.
pub const dead_end_text = plain_text.replace(":en", ":wn")

// Two plans from before the arrows depended on the paint alone, each with its score. Both have just
// the lane south from (0, 4) painted, and the first has one more lane turned.
pub const older_plans: List<(Text, Int)> = [(older_text("n"), 3278), (older_text("s"), 3162)]

fn older_text(lane_below_1_4: Str) -> Text {
  "23,31,60,90,96:"
    + "enesenesenesenesenesenswnwswnwswnwswnwswnwswns".repeat(2)
    + "wSe{lane_below_1_4}enesenesenesenesensenwswnwswnwswnwswnwswns"
    + "enesenesenesenesenesenswnwswnwswnwswnwswnwswns".repeat(2)
    + "enesenesenesenesenesenswwwwwwwwwww"
}

// An older plan that has the longest known wait. Its desks are in the bottom right corner, with six
// lanes painted and ten turned.
pub const jammed_text = "98,108,109,119,120:"
  + "enesenesenesenesenesenswnwswnwswnwswnwswnwswns".repeat(4)
  + "eneseneseneseneseneswsnwnwswnwswnwswnwswnENwSn"
  + "eneseneseneseneswseNWsnwwwwwwwweEe"

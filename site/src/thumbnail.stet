// A small picture of a plan, in the floor's own squares.
import ./picture/shapes { center_of, center_of_block }
import ./warehouse/grid
import ./warehouse/lanes { Lane }
import ./warehouse/plan { Plan }

pub view Thumbnail(plan: Plan, label: Str, numbers_desks: Bool = false) {
  <svg
    class="thumbnail"
    viewBox="-1 -1 {grid.width + 2} {grid.height + 2}"
    role="img"
    aria-label={label}
  >
    for block in 0..grid.block_count {
      middle = center_of_block(block)
      <rect
        class.desk={plan.blocks.has(block)}
        x={F64(middle.x) - 2.5}
        y={F64(middle.y) - 1.0}
        width="5"
        height="2"
      />
    }
    for lane in plan.aisles.painted_lanes() key (lane.start, lane.direction) {
      <PaintedLane lane={lane}/>
    }
    if numbers_desks {
      for desk, block in plan.blocks key desk {
        middle = center_of_block(block)
        <text x={F64(middle.x)} y={F64(middle.y)}>"{desk + 1}"</text>
      }
    }
  </svg>
}

// It's a straight band, since one that tapered would make a desk look tilted. A notch halfway along
// points the way that the lane runs.
view PaintedLane(lane: Lane) {
  start = center_of(lane.start)
  (middle, end) = (F64(lane.length()) / 2.0, F64(lane.length()) + 0.5)

  <path
    d="M -0.5 -0.5 H {middle - 0.5} l 0.6 0.5 l -0.6 0.5 H -0.5 Z M {end} -0.5 H {middle} l 0.6 0.5 l -0.6 0.5 H {end} Z"
    transform="translate({start.x} {start.y}) rotate({Int(lane.direction) * 90})"
  />
}

// Turns a click or a freehand stroke into the lanes to rub out. It follows the pointer itself. The
// brush jumps to the nearest crossing, so it can run along a lane that the pointer only crossed.
import shading { Vec2, vec2 }
import ./picture/shapes { pitch }
import ./warehouse/grid { Direction }
import ./warehouse/lanes { Lane }

// The eraser moves this many squares at a time, and judges its latest five moves. That's a
// little under half of a short lane.
const stride: F32 = 0.25
const strides_judged = 5

// A stroke may be this far from the middle of an aisle, which is short of the middle of a block.
const reach: F32 = 1.25

// It may veer this much for each square that it goes along, which is less than a block's diagonal.
const most_veer: F32 = 0.45

// `only_lane` is the lane that the stroke began on, for as long as it hasn't left that.
pub type Eraser { trail: List<Vec2>, pub readonly only_lane: Lane? } where trail.size > 0

pub fn Eraser.new(point: Vec2) -> Eraser { Eraser { trail: [point], only_lane: lane_under(point) } }

// A crossing belongs to no lane.
pub fn lane_under(point: Vec2) -> Lane? {
  square = try shapes.square_under(point)
  [Direction.east, Direction.south]
    .filter_map(direction => lane_beside(point, direction))
    .first_where(lane => lane.has(square))
}

// The lanes that the stroke runs along on its way to a point, each as if it ran east or south.
pub fn Eraser.drag_to(edit self, point: Vec2) -> List<Lane> {
  var lanes = List<Lane>()
  from = copy @trail[@trail.size - 1]
  for step in 1..=((point - from).length() / stride).to_int_clamped() {
    to = from + (point - from).normalize_or_zero() * stride * F32(step)
    if lane_under(to) != @only_lane { @only_lane = none }
    @trail.push(to)
    if @trail.size <= strides_judged { continue }
    if lane_along(@trail.remove(0), to) is some(lane) { lanes.push_unique(lane) }
  }

  lanes
}

// A stroke that has doubled back goes too short a way to tell.
fn lane_along(from: Vec2, to: Vec2) -> Lane? {
  gap = (to - from).abs()
  (along, aside) = (max(gap.x, gap.y), min(gap.x, gap.y))
  if along < 1 or aside > along * most_veer { return none }
  direction = if gap.x > gap.y { Direction.east } else { Direction.south }
  lane = try lane_beside(from, direction)
  if lane_beside(to, direction) == lane { lane } else { none }
}

// The lane that goes east, or south, past a point and within reach of it.
fn lane_beside(point: Vec2, direction: Direction) -> Lane? {
  aisles_out = (point - 0.5) / pitch
  (behind, nearest) = (aisles_out.map(shading.floor), aisles_out.map(shading.round))
  aside = ((aisles_out - nearest) * pitch).abs()
  (corner, distance) = if direction == :east {
    (vec2(behind.x, nearest.y), aside.y)
  } else {
    (vec2(nearest.x, behind.y), aside.x)
  }

  lane = Lane { start: try shapes.square_under(corner * pitch + 0.5), direction }
  if distance <= reach and lane.end() is not none { lane } else { none }
}

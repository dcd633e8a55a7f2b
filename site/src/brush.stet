// Turns a freehand stroke into the lanes that it passes along.
import shading { Vec2, vec2 }
import ./picture/shapes { center_of, pitch, square_nearest }
import ./warehouse/grid { Direction, Square }
import ./warehouse/lanes { Lane }

// The brush moves on when the pointer is this much of the way to the next crossing. It's over a
// half, so that a stroke down the middle of a block doesn't flit between the aisles on either side.
const tipping_point: F32 = 0.65

pub type Brush { pub readonly crossing: Square }

pub fn Brush.new(point: Vec2) -> Brush {
  aisles_out = ((within_aisles(point) - 0.5) / pitch).map(shading.round)
  Brush { crossing: square_nearest(aisles_out * pitch + 0.5) }
}

// The nearest point that isn't beyond the middle of an outermost aisle.
fn within_aisles(point: Vec2) -> Vec2 {
  point.max(center_of(0)).min(center_of(grid.square_count - 1))
}

pub fn Brush.drag_to(edit self, point: Vec2) -> List<Lane> {
  var lanes = List<Lane>()
  while @direction_to(point) is some(direction) {
    lane = Lane { start: @crossing, direction }
    @crossing = lane.end() else panic("the brush only heads for points on the floor")
    lanes.push(lane)
  }

  lanes
}

fn Brush.direction_to(self, point: Vec2) -> Direction? {
  gap = (within_aisles(point) - center_of(@crossing)) / pitch
  if gap.max_abs_component() < tipping_point { return none }
  if gap.x.abs() >= gap.y.abs() {
    return if gap.x > 0 { :east } else { :west }
  }

  if gap.y > 0 { :south } else { :north }
}

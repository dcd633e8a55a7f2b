// Where the keyboard's marker can go. It moves by half a block, so it stops at every crossing and
// in the middle of every block.
import shading { Vec2, vec2 }
import ./picture/motion { toward }
import ./picture/shapes { square_under }
import ./warehouse/grid { Direction }

const stride = vec2(F32(grid.pitch_across), F32(grid.pitch_down)) / 2

pub fn stop_nearest(point: Vec2) -> Vec2 {
  ((point - 0.5) / stride).map(shading.round) * stride + 0.5
}

// It stays where it is, if it would leave the floor.
pub fn moved(from: Vec2, direction: Direction, strides: Int) -> Vec2 {
  to = from + toward(direction) * stride * F32(strides)
  if square_under(to) is none { from } else { to }
}

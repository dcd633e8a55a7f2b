// Outlines for shaders. Each returns the distance to a shape's edge, which is negative inside it.
// Lengths are in squares of the floor.
import shading { Vec2, saturate, vec2 }
import ../warehouse/grid { Block, Square }

// How far it is from one crossing to the next, across and down.
pub const pitch = vec2(F32(grid.pitch_across), F32(grid.pitch_down))

pub fn center_of(square: Square) -> Vec2 {
  vec2(F32(grid.column(square)) + 0.5, F32(grid.row(square)) + 0.5)
}

pub fn square_under(point: Vec2) -> Square? {
  grid.square_at(try point.x.floor().to_int(), try point.y.floor().to_int())
}

pub fn square_nearest(point: Vec2) -> Square {
  point.y.to_int_clamped(0, grid.height - 1) * grid.width
    + point.x.to_int_clamped(0, grid.width - 1)
}

pub fn center_of_block(block: Block) -> Vec2 { center_of(grid.corner_of(block)) + pitch / 2 }

pub fn box(at: Vec2, half_size: Vec2, corner_radius: F32) -> F32 {
  beyond = at.abs() - half_size + corner_radius
  beyond.max(Vec2.zero()).length() + min(max(beyond.x, beyond.y), 0) - corner_radius
}

pub fn disc(at: Vec2, radius: F32) -> F32 { at.length() - radius }

// A line with round ends.
pub fn stroke(at: Vec2, from: Vec2, to: Vec2, radius: F32) -> F32 {
  along = saturate((at - from).dot(to - from) / max((to - from).length_squared(), 1e-6))
  (at - from.mix(to, along)).length() - radius
}

// An arrowhead that points along x.
pub fn chevron(at: Vec2, size: F32, radius: F32) -> F32 {
  stroke(vec2(at.x, at.y.abs()), vec2(size / 2, 0), vec2(-size / 2, size), radius)
}

// A point as it's seen by something that faces this way, so x is ahead.
pub fn facing(at: Vec2, heading: Vec2) -> Vec2 { vec2(at.dot(heading), heading.cross(at)) }

// How much of a pixel is inside a shape, given the distance to its edge and the pixel's size.
pub fn cover(distance: F32, pixel_size: F32) -> F32 { saturate(0.5 - distance / pixel_size) }

// Which part of the floor the canvas shows.
import shading { Camera2d, Vec2, vec2 }
import extra/gestures { Motion }
import ./picture/floor

// This many squares are left round the floor when all of it shows.
const margin: F32 = 0.8

const most_pixels_per_square: F32 = 220

// A chase closes most of the gap in a third of a second, and keeps this many squares in view.
const chase_rate: F32 = 3
const chase_squares: F32 = 12

// A canvas is this much wider than it's high on any phone that's held sideways.
const sideways_ratio: F32 = 1.25

// `window` is the canvas's size in CSS pixels, and is at least one each way, so it can be divided
// by. `has_size` is false until the canvas is first measured, and whenever it's no larger than
// that. At a `zoom` of 1.0 the whole floor fits. `upright_zoom` is the closer one that it opened
// with, until the viewer chooses their own.
pub type Camera {
  window: Vec2 = vec2(1, 1),
  has_size: Bool = false,
  pub readonly center: Vec2 = floor.size / 2,
  zoom: F32 = 1,
  upright_zoom: F32? = none,
}

pub fn Camera.new() -> Camera { Camera {} }

pub fn Camera.resize(edit self, window: Vec2) {
  @window = window.max(vec2(1, 1))
  if not @has_size and @window.y > @window.x { @open_upright() }
  @has_size = window.x > 1 or window.y > 1
  if @upright_zoom is some(zoom) {
    @zoom = if @window.x > @window.y * sideways_ratio { 1 } else { zoom }
  }

  @stay_over_floor()
}

// On a phone that's held upright, the whole floor would be a thin strip, so it opens closer in.
fn Camera.open_upright(edit self) {
  @zoom_by(@view().size.y / (floor.size.y + 2 * margin))
  @upright_zoom = @zoom
}

fn Camera.pixels_per_square(self) -> F32 {
  fit = @window / (floor.size + 2 * margin)
  min(fit.x, fit.y) * @zoom
}

pub fn Camera.view(self) -> Camera2d {
  size = @window / @pixels_per_square()
  Camera2d { top_left: @center - size / 2, size }
}

// The place on the floor that's under this pixel of the canvas.
pub fn Camera.point_under(self, pixel: Vec2) -> Vec2 {
  @center + (pixel - @window / 2) / @pixels_per_square()
}

// Pans and zooms, so that what was under the gesture stays under it until an edge is reached.
pub fn Camera.follow(edit self, motion: Motion) {
  pixel = vec2(F32(motion.x), F32(motion.y))
  held = @point_under(pixel - vec2(F32(motion.dx), F32(motion.dy)))
  @zoom_by(F32(motion.scale))
  @center += held - @point_under(pixel)
  @stay_over_floor()
}

pub fn Camera.zoom_by(edit self, factor: F32) {
  if factor != 1 { @upright_zoom = none }
  @zoom = max(@zoom * min(factor, most_pixels_per_square / @pixels_per_square()), 1)
  @stay_over_floor()
}

// No zoom goes farther out than the whole floor.
pub fn Camera.show_whole_floor(edit self) { @zoom_by(0) }

// Pans just far enough that a point on the floor is well inside the view.
pub fn Camera.keep_in_view(edit self, point: Vec2) {
  reach = @view().size * 0.3
  @center = @center.max(point - reach).min(point + reach)
  @stay_over_floor()
}

// Glides toward a close view of a point that may be moving.
pub fn Camera.chase(edit self, point: Vec2, seconds: F32) {
  share = 1 - (-seconds * chase_rate).exp()
  @center = @center.mix(point, share)
  @zoom_by((min(@window.x, @window.y) / chase_squares / @pixels_per_square()).pow(share))
}

pub fn Camera.can_zoom_in(self) -> Bool { @pixels_per_square() < most_pixels_per_square - 1 }

pub fn Camera.can_zoom_out(self) -> Bool { @zoom > 1 }

fn Camera.stay_over_floor(edit self) {
  slack = ((floor.size - @view().size) / 2 + margin).max(Vec2.zero())
  @center = @center.max(floor.size / 2 - slack).min(floor.size / 2 + slack)
}

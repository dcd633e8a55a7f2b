// Which part of the floor the canvas shows.
import shading { Camera2d, Vec2, vec2 }
import ./picture/floor

// This many squares are left round the floor when all of it shows.
const margin: F32 = 0.8

// `window` is the canvas's size in CSS pixels. At a `zoom` of 1.0 the whole floor fits.
pub type Camera { window: Vec2 = vec2(1, 1), center: Vec2 = floor.size / 2, zoom: F32 = 1 }

pub fn Camera.new() -> Camera { Camera {} }

pub fn Camera.resize(edit self, window: Vec2) { @window = window.max(vec2(1, 1)) }

fn Camera.pixels_per_square(self) -> F32 {
  fit = @window / (floor.size + 2 * margin)
  min(fit.x, fit.y) * @zoom
}

pub fn Camera.view(self) -> Camera2d {
  size = @window / @pixels_per_square()
  Camera2d { top_left: @center - size / 2, size }
}

// The warehouse as the viewer meets it, with a clock and a camera.
import browser
import shading { Vec2 }
import ./camera { Camera }
import ./input { Input }
import ./picture/scene
import ./warehouse/ticks { ticks_per_second }
import ./warehouse/warehouse { Warehouse }

// The viewer arrives this far into the shift, when the robots are already out in the aisles.
const head_start_ticks = 3 * ticks_per_second

// `time` is in ticks, and runs up to one ahead of the warehouse's. `ticks_passed` is how far the
// latest frame moved it.
pub type World { house: Warehouse, time: F64, ticks_passed: F64 = 0.0, camera: Camera = Camera() }

pub fn World.new(seed: Int) -> World {
  var house = Warehouse(seed)
  for _ in 0..head_start_ticks { house.tick() }
  World { house, time: F64(head_start_ticks) }
}

pub fn World.resize(edit self, window: Vec2) { @camera.resize(window) }

pub fn World.handle(edit self, input: Input) {
  match input {
    :gesture(motion) => @camera.follow(motion)
    :zoom(factor) => @camera.zoom_by(factor)
  }
}

pub fn World.advance(edit self, seconds: F64) {
  @ticks_passed = seconds * F64(ticks_per_second)
  @time += @ticks_passed
  while F64(@house.now + 1) <= @time { @house.tick() }
}

pub fn World.draw(self, canvas: HTMLCanvasElement) {
  scene.draw(canvas, @house, @camera.view(), @time, F32(@ticks_passed))
}

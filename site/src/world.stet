// The warehouse as the viewer meets it, with a clock and a camera.
import browser
import shading { Vec2 }
import ./camera { Camera }
import ./input { Input }
import ./picture/scene
import ./report { Meter, Report }
import ./warehouse/ticks { ticks_per_second }
import ./warehouse/warehouse { Warehouse }

// The viewer arrives this far into the shift, when the robots are already out in the aisles.
const head_start_seconds = 3.0

// `time` is in ticks, and runs up to one ahead of the warehouse's. `ticks_passed` is how far the
// latest frame moved it.
pub type World {
  house: Warehouse,
  time: F64 = 0.0,
  ticks_passed: F64 = 0.0,
  meter: Meter = Meter(),
  camera: Camera = Camera(),
}

pub fn World.new(seed: Int) -> World {
  var world = World { house: Warehouse(seed) }
  world.advance(head_start_seconds)
  world
}

pub fn World.resize(edit self, window: Vec2) { @camera.resize(window) }

pub fn World.handle(edit self, input: Input) {
  match input {
    :gesture(motion) => @camera.follow(motion)
    :zoom(factor) => @camera.zoom_by(factor)
  }
}

pub fn World.advance(edit self, seconds: F64) {
  @ticks_passed = seconds * F64(ticks_per_second)
  @time += @ticks_passed
  while F64(@house.now + 1) <= @time {
    @house.tick()
    @meter.observe(@house)
  }
}

pub fn World.report(self) -> Report { Report(@house, @meter) }

pub fn World.draw(self, canvas: HTMLCanvasElement) {
  scene.draw(canvas, @house, @camera.view(), @time, F32(@ticks_passed))
}

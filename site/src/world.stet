// The warehouse as the viewer meets it, with a clock and a camera.
import browser
import shading { Vec2 }
import ./camera { Camera }
import ./input { Input }
import ./picture/scene
import ./picture/shapes
import ./picture/shelves
import ./report { Meter, Report }
import ./warehouse/catalog { Product }
import ./warehouse/ticks { ticks_per_second }
import ./warehouse/warehouse { Warehouse }

// The viewer arrives this far into the shift, when the robots are already out in the aisles.
const head_start_seconds = 3.0

// `time` is in ticks, and runs up to one ahead of the warehouse's. `ticks_passed` is how far the
// latest frame moved it.
pub type World {
  house: Warehouse,
  time: F64 = 0.0,
  ticks_passed: F64 = 0.0,
  meter: Meter = Meter(),
  camera: Camera = Camera(),
  highlight: Product? = none,
}

pub fn World.new(seed: Int) -> World {
  var world = World { house: Warehouse(seed) }
  world.advance(head_start_seconds)
  world
}

pub fn World.resize(edit self, window: Vec2) { @camera.resize(window) }

pub fn World.handle(edit self, input: Input) {
  match input {
    :gesture(motion) => @camera.follow(motion)
    :zoom(factor) => @camera.zoom_by(factor)
    :tap(pixel) => if @product_under(@camera.point_under(pixel)) is some(product) {
      @house.start_craze(product)
    }
    :toggle_craze(product) => if @house.is_craze(product) {
      @house.end_craze(product)
    } else {
      @house.start_craze(product)
    }
    :highlight(product) => @highlight = product
  }
}

fn World.product_under(self, point: Vec2) -> Product? {
  square = try shapes.square_under(point)
  shelf = try @house.parking.tenants[square]

  // A shelf that's on its way to a spot already counts as its tenant.
  if @house.errands.of_robot.has(:put_away(shelf)) { return none }
  @house.errands.stock.labels[shelves.slot_at(shelf, point - shapes.center_of(square))]
}

pub fn World.advance(edit self, seconds: F64) {
  @ticks_passed = seconds * F64(ticks_per_second)
  @time += @ticks_passed
  while F64(@house.now + 1) <= @time {
    @house.tick()
    @meter.observe(@house)
  }
}

pub fn World.report(self) -> Report { Report(@house, @meter) }

pub fn World.draw(self, canvas: HTMLCanvasElement) {
  scene.draw(canvas, @house, scene.Shot {
    camera: @camera.view(),
    time: @time,
    ticks_passed: F32(@ticks_passed),
    highlight: @highlight,
  })
}

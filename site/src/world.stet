// The warehouse as the viewer meets it, with a clock and a camera. This file takes the inputs and
// runs the clock, and passes the rest on to its parts in world/.
import browser
import shading { Vec2, vec2 }
import extra/gestures { Motion }
import ./brush { Brush }
import ./camera { Camera }
import ./eraser { Eraser }
import ./input { Input, Tool }
import ./picture/motion { robot_center }
import ./picture/scene
import ./picture/shapes
import ./picture/shelves
import ./picture/sites { Grip }
import ./report { Meter, Report, ShiftReport }
import ./warehouse/catalog { Product, ShelfId, first_slot, slots_per_shelf }
import ./warehouse/errands { Errand }
import ./warehouse/grid { Direction, Square }
import ./warehouse/lanes { Lane }
import ./warehouse/plan { Plan }
import ./warehouse/shift { Outcome, Shift, is_opening, most_painted, opening }
import ./warehouse/ticks { ticks_per_second }
import ./warehouse/traffic { RobotId, all_robots }
import ./warehouse/warehouse { Warehouse }

part world/hand, world/marker, world/ride, world/rubbing, world/shifts

// The viewer arrives this far into the day, when the first parcels are already leaving.
const head_start_seconds = 11.0

// `time` is in ticks, and runs up to one ahead of the warehouse's. `ticks_passed` is how far the
// latest frame moved it. While the keyboard's `marker` is out, the hand goes with that and not with
// the pointer. With no `shift`, it's free play.
pub type World {
  house: Warehouse,
  shift: Shift? = none,
  outcome: Outcome? = none,
  time: F64 = 0.0,
  ticks_passed: F64 = 0.0,
  meter: Meter = Meter(),
  camera: Camera = Camera(),
  highlight: Product? = none,
  ridden: RobotId? = none,
  hand: Hand = :empty,
  marker: Vec2? = none,
  notices: List<Text> = [],
}
  // The floor never slides by itself under a brush or an eraser, or under a desk that's held.
  claim @ridden is none or @hand is :empty
  // Nothing that the viewer does, or did before, reaches a shift's warehouse.
  claim if @shift is some(shift) { shift.is_undisturbed(@house) and @hand is :empty }

pub fn World.new(plan: Plan) -> World {
  var world = World { house: opening(plan) }
  world.advance(head_start_seconds, 1.0)
  world
}

pub fn World.resize(edit self, window: Vec2) { @camera.resize(window) }

pub fn World.handle(edit self, input: Input) {
  claim if input is :toggle_ride { (@ridden is none) != (old @ridden is none) }

  // An eraser adds no paint and starts no craze.
  claim if (old self).is_rubbing(input) { has_only_rubbed(@house, old @house) }

  match input {
    :press(pixel, tool) => {
      @put_all_away()
      @take_hold(@camera.point_under(pixel), tool)
    }
    :gesture(motion) => @follow(motion)
    :release => @let_go()
    :cancel => @put_all_away()
    :empty_hand => @empty_hand()
    :zoom(factor) => @zoom_by(factor)
    :toggle_ride => if @ridden is none { @catch_ride() } else { @leave_ride() }
    :toggle_shift => if @shift is none { @begin_shift() } else { @shift = none }
    :choose_plan(plan) => if @allows_change() { @start_afresh(plan) }
    :tap(pixel, tool) => @tap(@camera.point_under(pixel), tool)
    :move_marker(direction) => @move_marker(direction)
    :use_marker(tool) => @use_marker(tool)
    :clear_paint => if @allows_change() { @house.clear_paint() }
    :toggle_craze(product) => if @allows_change() { @toggle_craze(product) }
    :highlight(product) => @highlight = product
  }
}

fn World.toggle_craze(edit self, product: Product) {
  proved require @shift is none

  if @house.is_craze(product) { @house.end_craze(product) } else { @house.start_craze(product) }
}

// One pointer moves whatever it has in hand. Any other gesture moves the camera.
fn World.follow(edit self, motion: Motion) {
  if motion.pointer_count == 1 and @hand is not :empty and @marker is none {
    @move_hand(@camera.point_under(vec2(F32(motion.x), F32(motion.y))))
  } else {
    @ridden = none
    @camera.follow(motion)
  }
}

fn World.zoom_by(edit self, factor: F32) {
  @ridden = none
  @camera.zoom_by(factor)
}

// What the viewer should be told, since this was last called.
pub fn World.take_notices(edit self) -> List<Text> { @notices.take() }

pub fn World.plan(self) -> Plan { @house.plan() }

// `seconds` are the viewer's, and the warehouse runs `speed` times as fast.
pub fn World.advance(edit self, seconds: F64, speed: F64) {
  // Only the viewer begins or ends a ride.
  claim (@ridden is none) == (old @ridden is none)

  @ticks_passed = seconds * speed * F64(ticks_per_second)
  @time += @ticks_passed
  while F64(@house.now + 1) <= @time {
    @tick()
    @meter.observe(@house)
  }

  @ride_on(F32(seconds * max(speed, 1.0)))
}

pub fn World.report(self) -> Report {
  Report {
    ..Report(@house, @meter),
    shift: if @shift is none { none } else { ShiftReport(@house) },
    ride: @ridden.map(robot => ride_caption(@house, robot)),
    can_zoom_in: @camera.can_zoom_in(),
    can_zoom_out: @camera.can_zoom_out(),
  }
}

pub fn World.draw(self, canvas: HTMLCanvasElement, tool: Tool, mapped: Outcome?) {
  scene.draw(canvas, @house, mapped, scene.Shot {
    camera: @camera.view(),
    time: @time,
    ticks_passed: F32(@ticks_passed),
    highlight: @highlight,
    ridden: @ridden,
    marker: @marker,
    has_bold_arrows: tool is :paint | :rub,
    grip: if @hand is :holding(grip) { grip } else { none },
  })
}

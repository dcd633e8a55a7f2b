// The warehouse as the viewer meets it, with a clock and a camera.
import browser
import shading { Vec2, vec2 }
import extra/gestures { Motion }
import ./brush { Brush }
import ./camera { Camera }
import ./eraser { Eraser }
import ./input { Input, Tool }
import ./marker
import ./picture/motion { robot_center }
import ./picture/scene
import ./picture/shapes
import ./picture/shelves
import ./picture/sites { Grip }
import ./report { Meter, Report, ShiftReport }
import ./ride
import ./warehouse/aisles { Lane }
import ./warehouse/catalog { Product }
import ./warehouse/grid { Direction }
import ./warehouse/plan { Plan }
import ./warehouse/shift { Outcome, Shift, is_opening, most_painted, opening }
import ./warehouse/ticks { ticks_per_second }
import ./warehouse/traffic { RobotId }
import ./warehouse/warehouse { Warehouse }

// The viewer arrives this far into the day, when the first parcels are already leaving.
const head_start_seconds = 11.0

// What a drag will do. With an empty hand, it pans.
type Hand = empty | holding(Grip) | painting(Brush) | rubbing(Rubbing)

// One stroke of the eraser. `rubbed` has the lanes that it has taken paint off.
type Rubbing { eraser: Eraser, rubbed: List<Lane> = [] }

// `time` is in ticks, and runs up to one ahead of the warehouse's. `ticks_passed` is how far the
// latest frame moved it. While the keyboard's `marker` is out, the hand goes with that and not with
// the pointer. With no `shift`, it's free play.
pub type World {
  house: Warehouse,
  shift: Shift? = none,
  outcome: Outcome? = none,
  time: F64 = 0.0,
  ticks_passed: F64 = 0.0,
  meter: Meter = Meter(),
  camera: Camera = Camera(),
  highlight: Product? = none,
  ridden: RobotId? = none,
  hand: Hand = :empty,
  marker: Vec2? = none,
  notices: List<Text> = [],
}
  // The floor never slides by itself under a brush or an eraser, or under a desk that's held.
  claim @ridden is none or @hand is :empty
  // Nothing that the viewer does, or did before, reaches a shift's warehouse.
  claim if @shift is some(shift) { shift.is_undisturbed(@house) and @hand is :empty }

pub fn World.new(plan: Plan) -> World {
  var world = World { house: opening(plan) }
  world.advance(head_start_seconds, 1.0)
  world
}

pub fn World.resize(edit self, window: Vec2) { @camera.resize(window) }

pub fn World.handle(edit self, input: Input) {
  claim if input is :toggle_ride { (@ridden is none) != (old @ridden is none) }

  // An eraser adds no paint and starts no craze.
  claim if (old self).is_rubbing(input) { has_only_rubbed(@house, old @house) }

  match input {
    :press(pixel, tool) => {
      @put_all_away()
      @take_hold(@camera.point_under(pixel), tool)
    }
    :gesture(motion) => @follow(motion)
    :release => @let_go()
    :cancel => @put_all_away()
    :empty_hand => @empty_hand()
    :zoom(factor) => @zoom_by(factor)
    :toggle_ride => if @ridden is none { @catch_ride() } else { @leave_ride() }
    :toggle_shift => if @shift is none { @begin_shift() } else { @shift = none }
    :choose_plan(plan) => if @allows_change() { @start_afresh(plan) }
    :tap(pixel, tool) => @tap(@camera.point_under(pixel), tool)
    :move_marker(direction) => @move_marker(direction)
    :use_marker(tool) => @use_marker(tool)
    :clear_paint => if @allows_change() { @house.clear_paint() }
    :toggle_craze(product) => if @allows_change() { @toggle_craze(product) }
    :highlight(product) => @highlight = product
  }
}

// Whether an input takes up an eraser, moves it or lets it go.
spec fn World.is_rubbing(self, input: Input) -> Bool {
  match input {
    :press(_, tool) | :tap(_, tool) | :use_marker(tool) => tool == :rub
    :gesture(_) | :release | :move_marker(_) => @hand is :rubbing(_)
    else => false
  }
}

spec fn has_only_rubbed(house: Warehouse, before: Warehouse) -> Bool {
  house.aisles.has_no_new_paint(before.aisles) and identical(house.demand, before.demand)
}

fn World.begin_shift(edit self) {
  proved require @shift is none

  shift = Shift(@house.plan()) catch paint {
    @notices.push(
      "A shift allows {most_painted} painted lanes, and this plan has {paint.lanes_over} too many."
    )
    return
  }

  // The plan carries over, so a stroke on it ends as any other does.
  @empty_hand()
  @start_afresh(shift.plan)
  @shift = shift
}

// A stroke that's under way is thrown out with the old warehouse, and nothing is said of its lanes.
fn World.start_afresh(edit self, plan: Plan) {
  proved require @shift is none
  claim is_opening(@house, plan) and @hand is :empty and identical(@ridden, old @ridden)

  (@house, @time, @meter, @hand) = (opening(plan), 0.0, Meter(), :empty)
}

// Whether the viewer may change the warehouse. If they may not, they're told why.
fn World.allows_change(edit self) -> Bool {
  if @shift is none { return true }
  @notices.push_unique("The plan and the crazes can't be changed during a shift.")
  false
}

fn World.toggle_craze(edit self, product: Product) {
  proved require @shift is none

  if @house.is_craze(product) { @house.end_craze(product) } else { @house.start_craze(product) }
}

fn World.start_craze_under(edit self, point: Vec2) {
  slot = shelves.slot_under(@house, point, @time) else return
  if @allows_change() { @house.start_craze(@house.errands.stock.labels[slot]) }
}

fn World.take_hold(edit self, point: Vec2, tool: Tool) {
  proved require @hand is :empty

  hand = match tool {
    :move => @grasp(point)
    :paint => :painting(Brush(point))
    :rub => :rubbing(Rubbing { eraser: Eraser(point) })
  }

  if hand is not :empty and @allows_change() { (@hand, @ridden) = (hand, none) }
}

fn World.grasp(self, point: Vec2) -> Hand {
  square = shapes.square_under(point) else return :empty
  if not grid.is_spot(square) { return :empty }
  block = grid.block_of(square)
  desk = @house.desks.find_where(desk => desk.block == block) else return :empty
  :holding(Grip { desk, block })
}

fn World.follow(edit self, motion: Motion) {
  if motion.pointer_count == 1 and @hand is not :empty and @marker is none {
    @move_hand(@camera.point_under(vec2(F32(motion.x), F32(motion.y))))
  } else {
    @ridden = none
    @camera.follow(motion)
  }
}

fn World.move_hand(edit self, point: Vec2) {
  claim if old @hand is :rubbing(_) { has_only_rubbed(@house, old @house) }

  match edit @hand {
    :empty => {}
    :holding(grip) => grip.block = grid.block_of(shapes.square_nearest(point))
    :painting(brush) => for lane in brush.drag_to(point) {
      if not @house.paint(lane) { @notices.push_unique("That would make a dead end.") }
    }
    :rubbing(stroke) => stroke.drag_to(point, edit @house)
  }
}

// Finishes what the hand was doing.
fn World.let_go(edit self) {
  match edit @hand {
    :empty | :painting(_) => {}
    :holding(grip) => if not @house.move_desk(grip.desk, grip.block) {
      @notices.push("Another desk has that block.")
    }
    :rubbing(stroke) => stroke.lift(edit @house)
  }

  @empty_hand()
}

// A tap is a press that's let go without moving.
fn World.tap(edit self, point: Vec2, tool: Tool) {
  match @hand {
    :empty => if tool != :rub { @start_craze_under(point) }
    :holding(_) => @drop_with_hint("Drag a desk to move it.")
    :painting(_) => @drop_with_hint("Drag along an aisle, the way that robots should go.")
    :rubbing(_) => @let_go()
  }
}

fn World.drop_with_hint(edit self, hint: Str) {
  @notices.push(hint)
  @empty_hand()
}

// Drops whatever is in hand, with no more done by it. This is where a stroke ends. The eraser's
// notice waits until now, since the rest of a stroke may let a lane turn back.
fn World.empty_hand(edit self) {
  if @hand is :rubbing(stroke) and stroke.has_left_a_lane_turned(@house) {
    @notices.push_unique("The paint is off, but turning that lane back now would make a dead end.")
  }

  @hand = :empty
}

fn World.put_all_away(edit self) {
  @empty_hand()
  @marker = none
}

fn Rubbing.drag_to(edit self, point: Vec2, edit house: Warehouse) {
  claim has_only_rubbed(house, old house)

  for lane in @eraser.drag_to(point) {
    invariant has_only_rubbed(house, old house)

    @rub_out(lane, edit house)
  }
}

// A click, or a stroke that never left one lane, takes that lane as the eraser comes up.
fn Rubbing.lift(edit self, edit house: Warehouse) {
  if @eraser.only_lane is some(lane) { @rub_out(lane, edit house) }
}

fn Rubbing.rub_out(edit self, lane: Lane, edit house: Warehouse) {
  if house.aisles.has_paint(lane) { @rubbed.push(lane) }
  house.rub_out(lane)
}

fn Rubbing.has_left_a_lane_turned(self, house: Warehouse) -> Bool {
  @rubbed.any(lane => house.aisles.is_turned(lane))
}

// A desk goes from block to block, and a brush or an eraser from crossing to crossing.
fn World.move_marker(edit self, direction: Direction) {
  from = @marker else return @show_marker()
  to = marker.moved(from, direction, if @hand is :empty { 1 } else { 2 })
  @place_marker(to)
  @move_hand(to)
}

fn World.use_marker(edit self, tool: Tool) {
  point = @marker else return @show_marker()
  if @hand is not :empty { return @let_go() }
  if not @allows_change() { return }
  start = if tool == :move { point } else { shapes.center_of(Brush(point).crossing) }
  @take_hold(start, tool)
  @place_marker(start)
  if @hand is :empty { @notices.push_unique("Put the marker on a desk to grab it.") }
}

fn World.show_marker(edit self) {
  @empty_hand()
  @place_marker(marker.stop_nearest(@camera.center))
}

fn World.place_marker(edit self, point: Vec2) {
  (@marker, @ridden) = (point, none)
  @camera.keep_in_view(point)
}

fn World.zoom_by(edit self, factor: F32) {
  @ridden = none
  @camera.zoom_by(factor)
}

fn World.catch_ride(edit self) {
  @put_all_away()
  @ridden = ride.choose_robot(@house, shapes.square_nearest(@camera.center))
}

// The ride had zoomed in on a robot, so this goes back to the whole floor.
fn World.leave_ride(edit self) {
  @ridden = none
  @camera.show_whole_floor()
}

// What the viewer should be told, since this was last called.
pub fn World.take_notices(edit self) -> List<Text> { @notices.take() }

// How a shift went, if its time has run out since this was last called.
pub fn World.take_outcome(edit self) -> Outcome? { @outcome.take() }

pub fn World.plan(self) -> Plan { @house.plan() }

pub fn World.is_in_shift(self) -> Bool { @shift is not none }

// `seconds` are the viewer's, and the warehouse runs `speed` times as fast.
pub fn World.advance(edit self, seconds: F64, speed: F64) {
  // Only the viewer begins or ends a ride.
  claim (@ridden is none) == (old @ridden is none)

  @ticks_passed = seconds * speed * F64(ticks_per_second)
  @time += @ticks_passed
  while F64(@house.now + 1) <= @time {
    @tick()
    @meter.observe(@house)
  }

  robot = @ridden else return
  @camera.chase(robot_center(@house, robot, @time), F32(seconds * max(speed, 1.0)))

  // A robot may rest for a long while, so the viewer hops onto another.
  if @house.errands.of_robot[robot] is :rest { @catch_ride() }
}

fn World.tick(edit self) {
  edit shift = @shift else return @house.tick()
  if shift.tick(edit @house) is some(outcome) { (@shift, @outcome) = (none, outcome) }
}

pub fn World.report(self) -> Report {
  Report {
    ..Report(@house, @meter),
    shift: if @shift is none { none } else { ShiftReport(@house) },
    ride: @ridden.map(robot => ride.describe(@house, robot)),
    can_zoom_in: @camera.can_zoom_in(),
    can_zoom_out: @camera.can_zoom_out(),
  }
}

pub fn World.draw(self, canvas: HTMLCanvasElement, tool: Tool, mapped: Outcome?) {
  scene.draw(canvas, @house, mapped, scene.Shot {
    camera: @camera.view(),
    time: @time,
    ticks_passed: F32(@ticks_passed),
    highlight: @highlight,
    ridden: @ridden,
    marker: @marker,
    has_bold_arrows: tool is :paint | :rub,
    grip: if @hand is :holding(grip) { grip } else { none },
  })
}

// The keyboard's marker, which does what the pointer does. picture/marker.stet draws it.
part of world

// It moves by half a block, so it stops at every crossing and in the middle of every block.
const marker_stride = shapes.pitch / 2

// A desk goes from block to block, and a brush or an eraser from crossing to crossing.
fn World.move_marker(edit self, direction: Direction) {
  from = @marker else return @show_marker()
  to = marker_moved(from, direction, if @hand is :empty { 1 } else { 2 })
  @place_marker(to)
  @move_hand(to)
}

fn World.use_marker(edit self, tool: Tool) {
  point = @marker else return @show_marker()
  if @hand is not :empty { return @let_go() }
  if not @allows_change() { return }
  start = if tool == :move { point } else { shapes.center_of(Brush(point).crossing) }
  @take_hold(start, tool)
  @place_marker(start)
  if @hand is :empty { @notices.push_unique("Put the marker on a desk to grab it.") }
}

// The hand now goes with the marker, so it drops anything that the pointer held.
fn World.show_marker(edit self) {
  @empty_hand()
  @place_marker(stop_nearest(@camera.center))
}

fn World.place_marker(edit self, point: Vec2) {
  (@marker, @ridden) = (point, none)
  @camera.keep_in_view(point)
}

fn stop_nearest(point: Vec2) -> Vec2 {
  ((point - 0.5) / marker_stride).map(shading.round) * marker_stride + 0.5
}

// It stays where it is, if it would leave the floor.
fn marker_moved(from: Vec2, direction: Direction, strides: Int) -> Vec2 {
  to = from + motion.toward(direction) * marker_stride * F32(strides)
  if shapes.square_under(to) is none { from } else { to }
}

// What a stroke of the eraser does to the warehouse. eraser.stet finds the lanes that it's over.
part of world

// One stroke of the eraser. `rubbed` has the lanes that it has taken paint off.
type Rubbing { eraser: Eraser, rubbed: List<Lane> = [] }

fn Rubbing.drag_to(edit self, point: Vec2, edit house: Warehouse) {
  claim has_only_rubbed(house, old house)

  for lane in @eraser.drag_to(point) {
    invariant has_only_rubbed(house, old house)

    @rub_out(lane, edit house)
  }
}

// A click, or a stroke that never left one lane, takes that lane as the eraser comes up.
fn Rubbing.lift(edit self, edit house: Warehouse) {
  if @eraser.only_lane is some(lane) { @rub_out(lane, edit house) }
}

fn Rubbing.rub_out(edit self, lane: Lane, edit house: Warehouse) {
  if house.aisles.has_paint(lane) { @rubbed.push(lane) }
  house.rub_out(lane)
}

fn Rubbing.has_left_a_lane_turned(self, house: Warehouse) -> Bool {
  @rubbed.any(lane => house.aisles.is_turned(lane))
}

// ## The rules, for the proofs

// Whether an input takes up an eraser, moves it or lets it go.
spec fn World.is_rubbing(self, input: Input) -> Bool {
  match input {
    :press(_, tool) | :tap(_, tool) | :use_marker(tool) => tool == :rub
    :gesture(_) | :release | :move_marker(_) => @hand is :rubbing(_)
    else => false
  }
}

spec fn has_only_rubbed(house: Warehouse, before: Warehouse) -> Bool {
  house.aisles.has_no_new_paint(before.aisles) and identical(house.demand, before.demand)
}

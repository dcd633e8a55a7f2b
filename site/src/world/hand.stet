// What the viewer has in hand, from taking hold of it to letting it go.
part of world

// What a drag will do. With an empty hand, it pans.
type Hand = empty | holding(Grip) | painting(Brush) | rubbing(Rubbing)

fn World.take_hold(edit self, point: Vec2, tool: Tool) {
  proved require @hand is :empty

  hand = match tool {
    :move => @grasp(point)
    :paint => :painting(Brush(point))
    :rub => :rubbing(Rubbing { eraser: Eraser(point) })
  }

  if hand is not :empty and @allows_change() { (@hand, @ridden) = (hand, none) }
}

fn World.grasp(self, point: Vec2) -> Hand {
  square = shapes.square_under(point) else return :empty
  if not grid.is_spot(square) { return :empty }
  block = grid.block_of(square)
  desk = @house.desks.find_where(desk => desk.block == block) else return :empty
  :holding(Grip { desk, block })
}

fn World.move_hand(edit self, point: Vec2) {
  claim if old @hand is :rubbing(_) { has_only_rubbed(@house, old @house) }

  match edit @hand {
    :empty => {}
    :holding(grip) => grip.block = grid.block_of(shapes.square_nearest(point))
    :painting(brush) => for lane in brush.drag_to(point) {
      if not @house.paint(lane) { @notices.push_unique("That would make a dead end.") }
    }
    :rubbing(stroke) => stroke.drag_to(point, edit @house)
  }
}

// Finishes what the hand was doing.
fn World.let_go(edit self) {
  match edit @hand {
    :empty | :painting(_) => {}
    :holding(grip) => if not @house.move_desk(grip.desk, grip.block) {
      @notices.push("Another desk has that block.")
    }
    :rubbing(stroke) => stroke.lift(edit @house)
  }

  @empty_hand()
}

// A tap is a press that's let go without moving.
fn World.tap(edit self, point: Vec2, tool: Tool) {
  match @hand {
    :empty => if tool != :rub { @start_craze_under(point) }
    :holding(_) => @drop_with_hint("Drag a desk to move it.")
    :painting(_) => @drop_with_hint("Drag along an aisle, the way that robots should go.")
    :rubbing(_) => @let_go()
  }
}

fn World.drop_with_hint(edit self, hint: Str) {
  @notices.push(hint)
  @empty_hand()
}

fn World.start_craze_under(edit self, point: Vec2) {
  slot = shelves.slot_under(@house, point, @time) else return
  if @allows_change() { @house.start_craze(@house.errands.stock.labels[slot]) }
}

// Drops whatever is in hand, with no more done by it. This is where a stroke ends. The eraser's
// notice waits until now, since the rest of a stroke may let a lane turn back.
fn World.empty_hand(edit self) {
  if @hand is :rubbing(stroke) and stroke.has_left_a_lane_turned(@house) {
    @notices.push_unique("The paint is off, but turning that lane back now would make a dead end.")
  }

  @hand = :empty
}

fn World.put_all_away(edit self) {
  @empty_hand()
  @marker = none
}

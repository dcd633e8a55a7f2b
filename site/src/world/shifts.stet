// Shifts and free play, as the viewer meets them. warehouse/shift.stet runs a shift and scores it.
part of world

fn World.begin_shift(edit self) {
  proved require @shift is none

  shift = Shift(@house.plan()) catch paint {
    @notices.push(
      "A shift allows {most_painted} painted lanes, and this plan has {paint.lanes_over} too many."
    )
    return
  }

  // The plan carries over, so a stroke on it ends as any other does.
  @empty_hand()
  @start_afresh(shift.plan)
  @shift = shift
}

// A stroke that's under way is thrown out with the old warehouse, and nothing is said of its lanes.
fn World.start_afresh(edit self, plan: Plan) {
  proved require @shift is none
  claim is_opening(@house, plan) and @hand is :empty and identical(@ridden, old @ridden)

  (@house, @time, @meter, @hand) = (opening(plan), 0.0, Meter(), :empty)
}

// Whether the viewer may change the warehouse. If they may not, they're told why.
fn World.allows_change(edit self) -> Bool {
  if @shift is none { return true }
  @notices.push_unique("The plan and the crazes can't be changed during a shift.")
  false
}

fn World.tick(edit self) {
  edit shift = @shift else return @house.tick()
  if shift.tick(edit @house) is some(outcome) { (@shift, @outcome) = (none, outcome) }
}

pub fn World.is_in_shift(self) -> Bool { @shift is not none }

// How a shift went, if its time has run out since this was last called.
pub fn World.take_outcome(edit self) -> Outcome? { @outcome.take() }

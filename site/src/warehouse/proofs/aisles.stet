// What painting and rubbing out may change, and that the arrows depend on the paint alone.
part of aisles

// If the paint is as it was, so are the arrows. Otherwise they're the ones that it calls for.
pub spec fn Aisles.follows_its_paint(self, before: Aisles) -> Bool {
  if @has_same_paint(before) { identical(self, before) } else { @is_called_for() }
}

spec fn Aisles.has_same_paint(self, other: Aisles) -> Bool {
  every square: Square { @paint_on(square) == other.paint_on(square) }
}

spec fn Aisles.is_called_for(self) -> Bool {
  Aisles.for_paint(@painted_arrows()) is some(aisles) and identical(self, aisles)
}

// Two changes that end with the same paint end with the same arrows, wherever they began.
pub proof fn same_paint_has_same_arrows(a: Aisles, before_a: Aisles, b: Aisles, before_b: Aisles) {
  require a.follows_its_paint(before_a) and not a.has_same_paint(before_a)
  require b.follows_its_paint(before_b) and not b.has_same_paint(before_b)
  claim if a.has_same_paint(b) { a.arrows == b.arrows }
}

// The lane is painted its way, and every other square has the paint that it had, pointing the same
// way.
pub spec fn Aisles.has_gained_just(self, lane: Lane, before: Aisles) -> Bool {
  every square: Square {
    @paint_on(square)
      == if lane.has(square) { some(lane.direction) } else { before.paint_on(square) }
  }
}

// The lane has no paint, and every other square has the paint that it had, pointing the same way.
pub spec fn Aisles.has_lost_just(self, lane: Lane, before: Aisles) -> Bool {
  every square: Square {
    @paint_on(square) == if lane.has(square) { none } else { before.paint_on(square) }
  }
}

// All the paint that there is was there before, pointing the same way.
pub spec fn Aisles.has_no_new_paint(self, before: Aisles) -> Bool {
  every square: Square {
    @paint_on(square) is none or @paint_on(square) == before.paint_on(square)
  }
}

spec fn is_all_painted(arrows: Arrows) -> Bool {
  every square: Square { arrows[square]?.is_painted != false }
}

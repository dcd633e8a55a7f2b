// The rules that tie orders to desks, robots and the clock, in the words of the README. They're
// only for proofs, and never run.
import ./catalog
import ./orders
import ./stock { LineId, OrderId }
import ./ticks { ticks_per_second }
import ./traffic { RobotId }
import ./warehouse { Warehouse }

// This is kept apart from the code's own figure, so that one slip can't change both.
pub const fifteen_seconds = 15 * ticks_per_second

// An order's time away is counted from the tick when it leaves its desk. Until that's up, it goes
// nowhere else, and nothing that has been packed is taken out of it.
pub spec fn honors_rentals(house: Warehouse, before: Warehouse) -> Bool {
  (every order: OrderId {
    (was, stage) = (before.orders.stages[order], house.orders.stages[order])
    stage == was or match stage {
      :away(since) => since == house.now and not is_away(was, house.now)
      else => was is not :open(_, _) and not is_away(was, house.now)
    }
  })
    and every line: LineId {
      was = before.orders.stages[line / stock.lines_per_order]
      if (was is :open(_, _) or is_away(was, house.now))
          and before.errands.stock.lines[line] is :packed(item) {
        house.errands.stock.lines[line] == :packed(item)
      }
    }
}

spec fn is_away(stage: orders.Stage, now: Int) -> Bool {
  stage is :away(since) and now < since + fifteen_seconds
}

pub proof fn a_fetched_shelf_is_needed_at_its_desk(house: Warehouse, robot: RobotId) {
  claim if house.errands.of_robot[robot] is :fetch(shelf) | :deliver(shelf) {
    any cubby in house.desks[house.trips[robot].desk].cubbies {
      any line: LineId {
        cubby?.order == line / stock.lines_per_order
          and house.errands.stock.lines[line] is :promised(slot)
          and slot / catalog.slots_per_shelf == shelf
          and house.errands.stock.slots[slot].item() is not none
      }
    }
  }
}

pub proof fn an_unfilled_order_is_still_at_a_desk(house: Warehouse, line: LineId) {
  claim if house.errands.stock.lines[line] is :wanted(_) | :promised(_) {
    any desk in house.desks {
      any cubby in desk.cubbies { cubby?.order == line / stock.lines_per_order }
    }
  }
}

// What's noted of a warehouse at each tick of a shift. It only watches, and changes nothing.
import ./desks { CubbyId, DeskId, cubbies_per_desk, desk_count }
import ./grid { square_count }
import ./ticks { Tick, ticks_per_second }
import ./warehouse { Warehouse }

pub const part_ticks = 10 * ticks_per_second

pub data DeskTally { shipped: Int = 0, longest_wait_ticks: Int = 0, held_back_ticks: Int = 0 }

// `parts` has the orders shipped in each ten seconds. `blocked_ticks` has how long robots stood
// blocked on each square. `opened_at` has when each desk's open orders came, by cubbyhole.
pub type Tally {
  pub readonly parts: List<Int> = [],
  pub readonly desks: List<DeskTally> = List.filled(desk_count, DeskTally {}),
  pub readonly blocked_ticks: List<Int> = List.filled(square_count, 0),
  opened_at: List<List<Tick?>> =
    List.filled(desk_count, List<Tick?>.filled(cubbies_per_desk, none)),
}

pub fn Tally.new() -> Tally { Tally {} }

// Call this after each tick, from the warehouse's first.
pub fn Tally.observe(edit self, house: Warehouse) {
  if house.now > @parts.size * part_ticks { @parts.push(0) }
  for desk in 0..desk_count {
    if house.is_held_back(desk) { @desks[desk].held_back_ticks += 1 }
    for cubby in 0..cubbies_per_desk { @observe_cubby(house, desk, cubby) }
  }

  for robot, driver in house.fleet.drivers {
    if driver.ticks_blocked > 0 { @blocked_ticks[house.fleet.square_of(robot)] += 1 }
  }
}

// A cubbyhole stays empty for the rest of the tick in which its order ships, so none is missed.
fn Tally.observe_cubby(edit self, house: Warehouse, desk: DeskId, cubby: CubbyId) {
  is_open = house.desks[desk].cubbies[cubby] is not none
  opened_at = copy @opened_at[desk][cubby] else {
    if is_open { @opened_at[desk][cubby] = house.now }
    return
  }

  @desks[desk].longest_wait_ticks = max(@desks[desk].longest_wait_ticks, house.now - opened_at)
  if is_open { return }
  @opened_at[desk][cubby] = none
  @desks[desk].shipped += 1
  @parts[@parts.size - 1] += 1
}

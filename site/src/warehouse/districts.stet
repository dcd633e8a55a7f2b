// Where each shelf belongs. The shelves are ranked by popularity and the spots by their distance
// from a desk, and a shelf belongs as far out as the spot with its rank.
import ./catalog { Product, ShelfId, shelf_count, slots_per_shelf }
import ./desks { Desk }
import ./grid { Square, square_count }
import ./parking { Parking }

// A robot will go this many steps farther to bring a shelf one square closer to where it belongs.
pub const steps_for_a_better_fit = 6.0

// Distances are in squares, in a straight line to the nearest desk. `open_spots` has those that no
// desk stands on or is moving to, nearest first.
pub type Districts {
  pub readonly open_spots: List<Square> = [],
  closed_blocks: List<grid.Block> = [],
  distances: List<F64> = [],
  ideal_distances: List<F64> = [],
}

pub fn Districts.new(desks: [Desk], shelf_popularity: [F64]) -> Districts {
  var districts = Districts {}
  districts.survey(desks)
  districts.rank(shelf_popularity)
  districts
}

// The average popularity of the products that each shelf is labeled for.
pub fn shelf_popularity(labels: [Product], popularity: [F64]) -> List<F64> {
  List.filled_by(shelf_count, shelf => {
    first = catalog.first_slot(shelf)
    labels[first..first + slots_per_shelf].sum(product => popularity[Int(product)])
      / F64(slots_per_shelf)
  })
}

// A desk that's about to move is measured from where it's going.
fn Districts.survey(edit self, desks: [Desk]) {
  @distances = List.filled_by(square_count, square => {
    desks.map(desk => distance_to_block(square, desk.next_block else desk.block)).min()
      else panic("there are desks")
  })

  @closed_blocks = desks.map(desk => desk.block) + desks.filter_map(desk => desk.next_block)
  @open_spots = grid.all_spots().filter(spot => not @is_closed(spot))
  @open_spots.sort_with((a, b) => @distances[a] < @distances[b])
}

pub fn Districts.is_closed(self, spot: Square) -> Bool { @closed_blocks.has(grid.block_of(spot)) }

fn distance_to_block(square: Square, block: grid.Block) -> F64 {
  corner = grid.corner_of(block)
  across = F64(grid.column(square) - grid.column(corner)) - F64(grid.pitch_across) / 2.0
  down = F64(grid.row(square) - grid.row(corner)) - F64(grid.pitch_down) / 2.0
  (across * across + down * down).sqrt()
}

pub fn Districts.rank(edit self, shelf_popularity: [F64]) {
  var shelves = List.filled_by(shelf_count, shelf => shelf)
  shelves.sort_with((a, b) => shelf_popularity[a] > shelf_popularity[b])
  @ideal_distances = List.filled(shelf_count, 0.0)
  for rank, shelf in shelves {
    @ideal_distances[shelf] = @distances[@open_spots[rank * @open_spots.size / shelf_count]]
  }
}

// How many squares too near or too far out a shelf would be on this spot.
pub fn Districts.misfit(self, shelf: ShelfId, spot: Square) -> F64 {
  (@distances[spot] - @ideal_distances[shelf]).abs()
}

// The free spot that best suits a shelf, without being a needlessly long drive from `from`.
pub fn Districts.choose_spot(self, parking: Parking, shelf: ShelfId, from: Square) -> Square {
  free = @open_spots.filter(spot => parking.tenants[spot] is none)
  free.min_by(
    spot => (@misfit(shelf, spot) * steps_for_a_better_fit).to_int_clamped()
      + grid.steps_between(from, spot)
  ) else panic("there are more open spots than shelves")
}

// From 0.0 when the shelves are scattered at random, to 1.0 when each is just where it belongs.
pub fn Districts.tidiness(self, parking: Parking) -> F64 {
  var misfit = 0.0, by_chance = 0.0
  for shelf, home in parking.homes {
    spot = home else continue
    misfit += @misfit(shelf, spot)

    // A stride that has no factor in common with the count picks an unrelated spot for each shelf.
    by_chance += @misfit(shelf, @open_spots[shelf * 7919 % @open_spots.size])
  }

  max(1.0 - misfit / by_chance, 0.0)
}

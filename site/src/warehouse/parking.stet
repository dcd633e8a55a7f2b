// Which spot each shelf has. A shelf has its spot from when a robot sets off to park it there until
// it's next lifted.
import ./catalog { ShelfId, shelf_count }
import ./grid { Square, square_count }

pub type Parking {
  pub readonly homes: List<Square?> = List.filled(shelf_count, none),
  pub readonly tenants: List<ShelfId?> = List.filled(square_count, none),
} where homes.size == shelf_count and tenants.size == square_count
  // The two lists agree, so no two shelves have the same spot.
  claim every shelf, home in @homes {
    if home is some(spot) { @tenants[spot] == shelf }
  }
  claim every spot, tenant in @tenants {
    if tenant is some(shelf) { @homes[shelf] == spot }
  }

pub fn Parking.new() -> Parking { Parking {} }

pub fn Parking.reserve(edit self, shelf: ShelfId, spot: Square) {
  require @homes[shelf] is none and @tenants[spot] is none

  @homes[shelf] = spot
  @tenants[spot] = shelf
}

pub fn Parking.release(edit self, shelf: ShelfId) {
  spot = @homes[shelf].take() else panic("only a shelf that has a spot gives one up")
  @tenants[spot] = none
}

pub proof fn shelves_never_share_a_spot(parking: Parking, a: ShelfId, b: ShelfId) {
  claim if parking.homes[a] is some(spot) and parking.homes[b] == spot { a == b }
}

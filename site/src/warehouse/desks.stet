// A packing desk fills a block. It has a packer facing the aisle on each long side, and a wall of
// cubbyholes where its open orders collect.
import ./grid { Block, Square }
import ./stock { OrderId }
import ./ticks { Tick }

pub const desk_count = 5
pub const cubbies_per_desk = 50

pub type DeskId = Int where 0 <= it < desk_count
pub type CubbyId = Int where 0 <= it < cubbies_per_desk
pub type Side = north | south

// A finished order stays a moment longer, while it's wrapped.
pub data Cubby { order: OrderId, ships_at: Tick? = none }

// A desk that's been told to move stays at work until its `next_block` has been cleared.
pub data Desk {
  block: Block,
  next_block: Block? = none,
  cubbies: List<Cubby?> = List.filled(cubbies_per_desk, none),
} where cubbies.size == cubbies_per_desk

pub fn first_desks() -> List<Desk> {
  [(1, 2), (9, 2), (5, 5), (2, 8), (8, 8)]
    .map(((x, y)) => Desk { block: y * grid.blocks_across + x })
    .list()
}

pub fn Desk.claims(self, block: Block) -> Bool { @block == block or @next_block == block }

// The square where a robot stops to be served.
pub fn Desk.dock(self, side: Side) -> Square {
  grid.corner_of(@block)
    + grid.pitch_across / 2
    + (if side == :south { grid.pitch_down * grid.width } else { 0 })
}

pub fn Desk.open_orders(self) -> List<OrderId> {
  claim every order: OrderId {
    result.has(order) == any cubby in @cubbies { cubby?.order == order }
  }

  @cubbies.filter_map(cubby => cubby?.order)
}

pub fn Desk.cubby_of(self, order: OrderId) -> Int? {
  @cubbies.find_where(cubby => cubby?.order == order)
}

test "the docks are in the middle of the aisles above and below a desk" {
  desk = Desk { block: grid.blocks_across + 2 }
  expect desk.dock(:north) == grid.square_at(15, 3) and desk.dock(:south) == grid.square_at(15, 6)
}

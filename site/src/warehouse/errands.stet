// What each robot has been sent to do, and the stock that it's done for. They're in one type so
// that a claim can tie every trip to an order that needs it.
import ./catalog {
  Product, ShelfId, SlotId, first_slot, shelf_count, shelf_of, slot_count, slots_per_shelf,
}
import ./stock { LineId, Stock }
import ./traffic { RobotId, robot_count }

// A robot goes through these in turn.
pub type Errand = rest | fetch(ShelfId) | deliver(ShelfId) | put_away(ShelfId)

pub fn Errand.shelf(self) -> ShelfId? {
  match self {
    :rest => none
    :fetch(shelf) | :deliver(shelf) | :put_away(shelf) => shelf
  }
}

// The shelf that's on its way to a desk, whether or not the robot has reached it yet.
pub fn Errand.inbound(self) -> ShelfId? {
  if self is :fetch(shelf) | :deliver(shelf) { shelf } else { none }
}

// The shelf that's on the robot's back.
pub fn Errand.load(self) -> ShelfId? {
  if self is :deliver(shelf) | :put_away(shelf) { shelf } else { none }
}

pub type Errands {
  pub readonly stock: Stock,
  pub readonly of_robot: List<Errand>,
  pub readonly handlers: List<RobotId?>,
} where of_robot.size == robot_count and handlers.size == shelf_count
  // A shelf has at most one robot.
  claim every robot, errand in @of_robot {
    if errand.shelf() is some(shelf) { @handlers[shelf] == robot }
  }
  claim every shelf, handler in @handlers {
    if handler is some(robot) { @of_robot[robot].shelf() == shelf }
  }
  // A shelf is fetched only while it holds something that's promised to an order.
  claim every errand in @of_robot {
    if errand.inbound() is some(shelf) {
      any slot in 0..slot_count {
        shelf_of(slot) == shelf and @stock.slots[slot] is :promised(_, _)
      }
    }
  }
  // No promise is forgotten: a robot is bringing each promised item.
  claim every slot in 0..slot_count {
    if @stock.slots[slot] is :promised(_, _) {
      @handlers[shelf_of(slot)] is some(robot) and @of_robot[robot].inbound() == shelf_of(slot)
    }
  }

pub fn Errands.new(take labels: List<Product>) -> Errands {
  require labels.size == slot_count

  Errands {
    stock: Stock(labels),
    of_robot: List.filled(robot_count, Errand.rest),
    handlers: List.filled(shelf_count, none),
  }
}

pub fn Errands.request(edit self, line: LineId, product: Product) { @stock.request(line, product) }

pub fn Errands.restock(edit self, line: LineId, slot: SlotId) -> Bool { @stock.restock(line, slot) }

// Promises an item to a line, and sends the robot for its shelf. Call it again with the same robot
// for more items from that shelf. This is the only way that a robot leaves its rest.
pub fn Errands.send_for(edit self, robot: RobotId, slot: SlotId, line: LineId) -> Bool {
  spec is_available = old @of_robot[robot] == :fetch(shelf_of(slot))
    or (old @of_robot[robot] is :rest and old @handlers[shelf_of(slot)] is none)
  spec is_match = old @stock.slots[slot] is :stocked(_)
    and old @stock.lines[line] == :wanted(old @stock.labels[slot])
  claim result == (is_available and is_match)
  claim if result { @of_robot[robot] == :fetch(shelf_of(slot)) } else { identical(self, old self) }

  shelf = shelf_of(slot)
  is_first = @of_robot[robot] is :rest and @handlers[shelf] is none
  if not is_first and @of_robot[robot] != :fetch(shelf) { return false }
  if not @stock.promise(slot, line) { return false }
  @of_robot[robot] = :fetch(shelf)
  @handlers[shelf] = robot
  true
}

pub fn Errands.lift(edit self, robot: RobotId) {
  :fetch(shelf) = @of_robot[robot] else panic("only a robot that was sent for a shelf lifts one")
  @of_robot[robot] = :deliver(shelf)
}

// Moves one promised item from the robot's shelf to its order, and returns where it came from and
// went. After the last, the shelf is to be put away.
pub fn Errands.pack_one(edit self, robot: RobotId) -> (SlotId, LineId) {
  :deliver(shelf) = @of_robot[robot] else panic("only a shelf that was delivered is picked from")
  slot = first_promised(@stock, shelf) else never
  line = @stock.pack(slot)
  if first_promised(@stock, shelf) is none { @of_robot[robot] = :put_away(shelf) }
  (slot, line)
}

pub fn Errands.set_down(edit self, robot: RobotId) {
  :put_away(shelf) = @of_robot[robot] else panic("a shelf is only set down after its visit")
  @of_robot[robot] = :rest
  @handlers[shelf] = none
}

fn first_promised(stock: Stock, shelf: ShelfId) -> SlotId? {
  for slot in first_slot(shelf)..first_slot(shelf) + slots_per_shelf {
    if stock.slots[slot] is :promised(_, _) { return slot }
  }

  none
}

// ## The rule, in the words of the brief

// An order is open for as long as one of its lines is wanted or promised.
pub proof fn only_needed_shelves_are_fetched(errands: Errands, robot: RobotId) {
  claim if errands.of_robot[robot] is :fetch(shelf) | :deliver(shelf) {
    any line: LineId {
      errands.stock.lines[line] is :promised(slot)
        and slot / slots_per_shelf == shelf
        and errands.stock.slots[slot].item() is not none
    }
  }
}

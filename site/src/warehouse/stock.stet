// Where each of the hundred thousand items is. Other modules can only change a Stock through these
// methods, so its claims hold whatever they do.
import ./catalog { Product, SlotId, slot_count }

// The warehouse opens with every slot full, and no item is ever made or destroyed.
pub const item_count = slot_count
pub const order_count = 3000
pub const lines_per_order = 4
pub const line_count = order_count * lines_per_order

pub type ItemId = Int where 0 <= it < item_count
pub type OrderId = Int where 0 <= it < order_count
pub type LineId = Int where 0 <= it < line_count

pub fn first_line(order: OrderId) -> LineId { order * lines_per_order }

pub fn order_of(line: LineId) -> OrderId { line / lines_per_order }

// A promised item is still on its shelf.
pub type Slot = empty | stocked(ItemId) | promised(ItemId, LineId)

// A line of an order is for one item, and goes through these states in turn.
pub type Line = blank | wanted(Product) | promised(SlotId) | packed(ItemId)

type Place = on_shelf(SlotId) | in_order(LineId)

pub type Stock {
  pub readonly labels: List<Product>,
  pub readonly slots: List<Slot>,
  pub readonly lines: List<Line>,
  places: List<Place>,
}
  where labels.size == slot_count
    and slots.size == slot_count
    and lines.size == line_count
    and places.size == item_count
  // Every item is at its place.
  claim every item in 0..item_count {
    match @places[item] {
      :on_shelf(slot) => @slots[slot].item() == item
      :in_order(line) => @lines[line] == :packed(item)
    }
  }
  // It's nowhere else.
  claim every slot in 0..slot_count {
    if @slots[slot].item() is some(item) { @places[item] == :on_shelf(slot) }
  }
  claim every line in 0..line_count {
    if @lines[line] is :packed(item) { @places[item] == :in_order(line) }
  }
  // Both sides of a promise know of it.
  claim every slot in 0..slot_count {
    if @slots[slot] is :promised(_, line) { @lines[line] == :promised(slot) }
  }
  claim every line in 0..line_count {
    if @lines[line] is :promised(slot) { @slots[slot] is :promised(_, owner) and owner == line }
  }
  // A slot only holds the product on its label.
  claim every slot in 0..slot_count {
    if @slots[slot].item() is some(item) { @labels[item] == @labels[slot] }
  }

pub fn Slot.item(self) -> ItemId? {
  match self {
    :empty => none
    :stocked(item) | :promised(item, _) => item
  }
}

pub fn Stock.new(take labels: List<Product>) -> Stock {
  require labels.size == slot_count

  Stock {
    labels,
    slots: List.filled_by(slot_count, slot => Slot.stocked(slot)),
    lines: List.filled(line_count, Line.blank),
    places: List.filled_by(item_count, item => Place.on_shelf(item)),
  }
}

// An item has the number of the slot where it began.
pub fn Stock.product_of(self, item: ItemId) -> Product { @labels[item] }

pub fn Stock.lines_of(self, order: OrderId) -> [Line] {
  @lines[first_line(order)..first_line(order) + lines_per_order]
}

pub fn Stock.request(edit self, line: LineId, product: Product) {
  require @lines[line] is :blank
  claim @lines == (old @lines).with_item_at(line, :wanted(product)) and @slots == old @slots

  @lines[line] = :wanted(product)
}

// Sets an item aside for a line, if it's what the line wants and nobody else has been promised it.
pub fn Stock.promise(edit self, slot: SlotId, line: LineId) -> Bool {
  claim result == (old @slots[slot] is :stocked(_) and old @lines[line] == :wanted(@labels[slot]))
  claim if result { @lines == (old @lines).with_item_at(line, :promised(slot)) }
  claim if not result { identical(self, old self) }

  :stocked(item) = @slots[slot] else return false
  if @lines[line] != :wanted(@labels[slot]) { return false }
  @slots[slot] = :promised(item, line)
  @lines[line] = :promised(slot)
  true
}

// Moves a promised item into its order, and returns the line that it fills.
pub fn Stock.pack(edit self, slot: SlotId) -> LineId {
  require @slots[slot] is :promised(_, _)
  claim old @slots[slot] is :promised(item, line)
    and result == line
    and @lines == (old @lines).with_item_at(line, :packed(item))
  claim @slots == (old @slots).with_item_at(slot, :empty)

  :promised(item, line) = @slots[slot] else never
  @slots[slot] = :empty
  @lines[line] = :packed(item)
  @places[item] = :in_order(line)
  line
}

// Moves an item from its order to a slot, if that's empty and has the right label.
pub fn Stock.restock(edit self, line: LineId, slot: SlotId) -> Bool {
  claim result
    == (old @slots[slot] is :empty
      and old @lines[line] is :packed(item)
      and @labels[item] == @labels[slot])
  claim if result { @lines == (old @lines).with_item_at(line, :blank) }
  claim if not result { identical(self, old self) }

  :packed(item) = @lines[line] else return false
  if @slots[slot] is not :empty or @product_of(item) != @labels[slot] { return false }
  @slots[slot] = :stocked(item)
  @lines[line] = :blank
  @places[item] = :on_shelf(slot)
  true
}

// ## The rules, in the words of the brief

pub proof fn every_item_is_somewhere(stock: Stock, item: ItemId) {
  claim (any slot in 0..slot_count { stock.slots[slot].item() == item })
    or (any line in 0..line_count { stock.lines[line] == :packed(item) })
}

pub proof fn no_item_is_in_two_places(stock: Stock, item: ItemId) {
  claim every slot: SlotId {
    every line: LineId {
      stock.slots[slot].item() != item or stock.lines[line] != :packed(item)
    }
  }

  claim every a: SlotId {
    every b: SlotId {
      if stock.slots[a].item() == item and stock.slots[b].item() == item { a == b }
    }
  }

  claim every a: LineId {
    every b: LineId {
      if stock.lines[a] == :packed(item) and stock.lines[b] == :packed(item) { a == b }
    }
  }
}

pub proof fn no_item_is_promised_twice(stock: Stock, a: LineId, b: LineId) {
  claim if a != b and stock.lines[a] is :promised(first) and stock.lines[b] is :promised(second) {
    stock.slots[first].item() is some(item) and stock.slots[second].item() != item
  }
}

test "a wobbly stroke paints one straight aisle, and stops at the wall" {
  var brush = Brush(vec2(13, 7))
  lanes = [vec2(17, 7.9), vec2(22, 5.2), vec2(500, 6)].flat_map(point => brush.drag_to(point))
  expect lanes.size == 9
    and lanes.all(lane => lane.direction == :east and grid.row(lane.start) == 6)
  expect grid.column(lanes[0].start) == 12
}

test "a stroke can turn a corner" {
  var brush = Brush(vec2(-3, -3))
  expect brush.drag_to(vec2(0.5, 3.5)) == [Lane { start: 0, direction: :south }]
  expect brush.drag_to(vec2(6, 3)) == [Lane { start: 3 * grid.width, direction: :east }]
}

test "a stroke down the middle of a block doesn't flit between the aisles on either side" {
  var brush = Brush(vec2(12.5, 7.95))
  lanes = [vec2(14, 8.05), vec2(15, 7.95), vec2(18.5, 8.05)].flat_map(point => brush.drag_to(point))
  expect lanes == [Lane { start: 6 * grid.width + 12, direction: :east }]
}

type Thousandths = Int where 0 <= it < 1000

// A stroke runs from wall to wall, at any distance from the side, and wavers by up to 0.4 squares.
test "a straight stroke paints the aisle nearest its start, the way that it's drawn, and no other" (
  direction: Direction,
  offset: Thousandths,
  wavers: List<Thousandths>,
) {
  (ahead, size) = (vec2(F32(direction.dx), F32(direction.dy)), vec2(67, 34))
  (aside, spacing) = if direction.dx == 0 { (vec2(1, 0), F32(6)) } else { (vec2(0, 1), F32(3)) }
  start = size * (aside * (F32(offset) / 1000 - 0.5) - ahead / 2 + 0.5)
  var brush = Brush(start), lanes = List<Lane>()
  for step, waver in wavers {
    along = ahead * size * (F32(step) / F32(wavers.size))
    lanes += brush.drag_to(start + along + aside * (F32(waver - 500) / 500 * 0.4))
  }

  lanes += brush.drag_to(start + ahead * size)
  expect lanes.size == 11 and lanes.all(lane => lane.direction == direction)
  for lane in lanes {
    expect (center_of(lane.start) - start).dot(aside).abs() < spacing / 2 + 0.001
  }
}

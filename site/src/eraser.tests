import ./picture/shapes { center_of }
import ./warehouse/places { AisleNumber, lane_from }

fn rubbed_by(path: [Vec2]) -> List<Lane> {
  var eraser = Eraser(path[0]), lanes = List<Lane>()
  for point in path {
    for lane in eraser.drag_to(point) { lanes.push_unique(lane) }
  }

  if eraser.only_lane is some(lane) { lanes.push_unique(lane) }
  lanes
}

test "a lane is under every part of its own squares, and none is under a crossing or a spot" {
  offset = vec2(each(-0.45, 0, 0.45), each(-0.45, 0, 0.45))
  for square in 0..grid.square_count {
    (x, y) = (grid.column(square), grid.row(square))
    expect lane_under(center_of(square) + offset) == match (x % 6, y % 3) {
      (1..=5, 0) => some(lane_from(x / 6, y / 3, :east))
      (0, 1..=2) => some(lane_from(x / 6, y / 3, :south))
      else => none
    }
  }

  expect [vec2(3, -0.1), vec2(-0.1, 2), vec2(67.1, 2), vec2(3, 34.1)].all(
    point => lane_under(point) is none
  )
}

type Hundredths = Int where -100 <= it <= 100

test "a stroke along an aisle takes the lanes between its ends, even if it's a square out" (
  direction: Direction,
  aisle: AisleNumber,
  crossings: (AisleNumber, AisleNumber),
  slips: (Hundredths, Hundredths, Hundredths),
) {
  (ahead, aside) = if direction.dx == 0 {
    (vec2(0, 1), vec2(1, 0))
  } else {
    (vec2(1, 0), vec2(0, 1))
  }

  (first, last) = (min(crossings.0, crossings.1), max(crossings.0, crossings.1))
  if first == last { return }

  // Each end is up to a square short or long.
  ends = [(first, slips.0), (last, slips.1)]
    .map(((crossing, slip)) => {
      (ahead * F32(crossing) + aside * F32(aisle)) * vec2(6, 3)
        + ahead * F32(slip) / (if direction.dx == 0 { 200 } else { 100 })
        + aside * F32(slips.2) / 100
        + 0.5
    })
    .list()

  lanes = List.filled_by(last - first, k => {
    if direction.dx == 0 {
      lane_from(aisle, first + k, :south)
    } else {
      lane_from(first + k, aisle, :east)
    }
  })

  if direction is :east | :south {
    expect rubbed_by(ends) == lanes
  } else {
    expect rubbed_by(ends.reversed()) == lanes.reversed()
  }
}

test "a stroke takes no lane of a row that it crosses, wherever and however slantwise" (
  place: Hundredths,
  slant: Hundredths,
) {
  (middle, half) = (vec2(33.5 + F32(place) / 10, 15.5), vec2(F32(slant) / 100 * 2, 1) * 5)
  expect rubbed_by([middle - half, middle + half]).all(lane => lane.direction == :south)
}

test "a stroke through the middle of a block takes none of its sides" {
  expect rubbed_by([vec2(33.4, 13), vec2(33.6, 21)]) == []
  expect rubbed_by([vec2(28, 17), vec2(39, 17)]) == []
}

test "a shaky stroke round a block, which cuts its corners, takes just its four sides" {
  path = [
    vec2(31.2, 15.3), vec2(33, 15.8), vec2(35.8, 15.4), vec2(36.5, 16), vec2(36.7, 18),
    vec2(35.9, 18.7), vec2(33, 18.2), vec2(31, 18.6), vec2(30.4, 18), vec2(30.6, 15.8),
  ]
  expect rubbed_by(path) == [
    lane_from(5, 5, :east), lane_from(6, 5, :south), lane_from(5, 6, :east),
    lane_from(5, 5, :south),
  ]
}

test "a short stroke takes the lane that it stays on, but not one that it's drawn off or across" {
  expect rubbed_by([vec2(15, 0.5), vec2(15.8, 0.6)]) == [lane_from(2, 0, :east)]
  expect rubbed_by([vec2(15, 3.5), vec2(15, 4.6)]) == []
  expect rubbed_by([vec2(15, 2.6), vec2(15.2, 4.4), vec2(15.4, 2.6), vec2(15.6, 4.4)]) == []
}

test "a stroke that leaves the floor takes nothing beyond the wall" {
  expect rubbed_by([vec2(61, 3.5), vec2(500, 3.5), vec2(500, 30)]) == [lane_from(10, 1, :east)]
}

test "a stroke from the middle of one short lane to the middle of the next takes both" {
  expect rubbed_by([vec2(6.5, 5), vec2(6.5, 8.01)])
    == [lane_from(1, 1, :south), lane_from(1, 2, :south)]
}

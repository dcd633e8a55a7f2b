// Helpers for tests that look at the page. They work out where things should be drawn for
// themselves, from a twin of the page's warehouse.
import shading { Rgb }
import test_tabs { BrowserTab, TestColor, css, open_blank_tab, wait }
import ./spelling { seal, spell }
import ./warehouse/catalog { Product }
import ./warehouse/grid { Square }
import ./warehouse/lanes { Lane }
import ./warehouse/places { crossing_at }
import ./warehouse/sample_plans { plain_text, with_paint }
import ./warehouse/warehouse { Warehouse }

// ## Running the page

// Ten frames a second is three ticks to a frame.
pub fn open_warehouse(size: (Int, Int) = (1100, 700), is_phone: Bool = false) -> BrowserTab {
  tab = open_blank_tab()
  tab.add_gpu()
  if is_phone { tab.add_touch_screen() }
  tab.resize(size.0, size.1)
  tab.set_frame_rate(10)
  tab.set_gpu_drawing(false)
  tab.visit("/")
  watch(tab, 1s)
  tab
}

// Lets time pass, and draws only the last two frames of it, since a test's GPU is slow.
pub fn watch(tab: BrowserTab, time: Duration) {
  wait(time - 200ms)
  tab.set_gpu_drawing(true)
  wait(200ms)
  tab.set_gpu_drawing(false)
}

// Runs a whole shift on Fast, which opens its result. It takes as few frames as it can.
pub fn run_shift(tab: BrowserTab) {
  tab.click("Fast")
  tab.click("Run a shift")
  tab.set_frame_rate(4)
  wait(37s)
  tab.set_frame_rate(10)
}

pub fn press_all(tab: BrowserTab, keys: [Str]) {
  for key in keys { tab.press(key) }
  wait(500ms)
}

// Whether the saved plan is the first desks with this paint.
pub fn has_saved(tab: BrowserTab, lanes: [Lane]) -> Bool {
  tab.stored(:local, "plan") == seal(spell(with_paint(lanes)))
}

// Nothing is saved until the plain floor is changed.
pub fn saved_plan(tab: BrowserTab) -> Text { tab.stored(:local, "plan") else seal(plain_text) }

// What "Best plans" has.
pub fn listed(tab: BrowserTab) -> List<Text> {
  tab.click("Best plans")
  titles = tab.texts(css(".choices li span"))
  tab.press("escape")
  titles
}

// The page's warehouse as it is when `open_warehouse` returns, twelve seconds into its day.
pub fn twin() -> Warehouse {
  var house = Warehouse(1)
  for _ in 0..360 { house.tick() }
  house
}

// Watches a tab that has just opened until the first frame at which its twin is worth a look, and
// returns the twin.
pub fn watch_until(tab: BrowserTab, is_ready: fn(Warehouse) -> Bool) -> Warehouse {
  var house = twin(), frames = 0
  while frames < 2 or not is_ready(house) {
    for _ in 0..3 { house.tick() }
    frames += 1
  }

  watch(tab, 100ms * frames)
  house
}

// The spots of a few full shelves that are mostly this product, and that no robot has been sent
// for.
pub fn spots_with(house: Warehouse, product: Product) -> List<Square> {
  var spots = List<Square>()
  for shelf, home in house.parking.homes {
    is_full =
      house.errands.stock.slots[shelf * 100..shelf * 100 + 100].all(slot => slot is :stocked(_))
    if house.errands.stock.labels[shelf * 100 + 50] != product or not is_full { continue }
    if house.errands.handlers[shelf] is none and home is some(spot) { spots.push(spot) }
  }

  spots[..4].list()
}

// ## Places

// A place on the floor, in squares.
pub data Point { x: F64, y: F64 }

pub fn middle_of(square: Square) -> Point {
  Point { x: F64(grid.column(square)) + 0.5, y: F64(grid.row(square)) + 0.5 }
}

pub fn middle_of_crossing(crossing: (Int, Int)) -> Point {
  middle_of(crossing_at(crossing.0, crossing.1))
}

pub fn middle_of_block(block: grid.Block) -> Point {
  middle_of(grid.corner_of(block)).plus(3.0, 1.5)
}

// The middle of a cubbyhole, on the desk that has its middle here.
pub fn cubby_in(desk: Point, cubby: Int) -> Point {
  desk.plus(
    F64(cubby % 5 - 2) * 0.34 + (if cubby < 25 { -1.5 } else { 1.5 }),
    F64(cubby / 5 % 5 - 2) * 0.34,
  )
}

pub fn line_in(desk: Point, cubby: Int, line: Int) -> Point {
  cubby_in(desk, cubby).plus((F64(line % 2) - 0.5) * 0.135, (F64(line / 2) - 0.5) * 0.135)
}

pub fn Point.plus(self, x: F64, y: F64) -> Point { Point { x: @x + x, y: @y + y } }

// Where a point is on the canvas while the camera is over the middle of the floor.
pub fn pixel_of(tab: BrowserTab, point: Point, zoom: F64 = 1.0) -> (F64, F64) {
  box = tab.bounding_box(css("canvas"))
  scale = min(box.width / 68.6, box.height / 35.6) * zoom
  (box.width / 2.0 + (point.x - 33.5) * scale, box.height / 2.0 + (point.y - 17.0) * scale)
}

// ## Looking

pub fn color_on(tab: BrowserTab, point: Point, zoom: F64 = 1.0) -> TestColor {
  (x, y) = pixel_of(tab, point, zoom)
  tab.color_at(css("canvas"), x, y)
}

pub fn is_warm(color: TestColor) -> Bool { color.r > 170 and Int(color.r) > Int(color.b) + 80 }

pub fn is_cool(color: TestColor) -> Bool { color.b > 110 and Int(color.b) > Int(color.r) + 60 }

pub fn is_dark(color: TestColor) -> Bool { max(color.r, max(color.g, color.b)) < 80 }

pub fn is_pale(color: TestColor) -> Bool { min(color.r, min(color.g, color.b)) > 170 }

// Paint is green. Bare floor has to be well short of that.
pub fn is_green(color: TestColor) -> Bool { green_lead(color) > 30 and color.g > 85 }

pub fn has_no_green(color: TestColor) -> Bool { green_lead(color) <= 20 }

fn green_lead(color: TestColor) -> Int { color.g - max(color.r, color.b) }

// A dozen colors from along the side of this row's aisle, between columns 2 and 4.
pub fn colors_along_row(tab: BrowserTab, row: Int) -> List<TestColor> {
  List.filled_by(12, k => color_on(tab, Point { x: F64(13 + k), y: F64(row * 3) + 0.75 }))
}

pub fn is_close(seen: TestColor, expected: Rgb) -> Bool {
  bytes = expected.to_srgb() * 255
  (F32(seen.r) - bytes.r).abs() + (F32(seen.g) - bytes.g).abs() + (F32(seen.b) - bytes.b).abs() < 30
}

pub fn has_desk(tab: BrowserTab, block: grid.Block) -> Bool {
  has_desk_round(tab, middle_of_block(block))
}

pub fn has_desk_round(tab: BrowserTab, middle: Point, zoom: F64 = 1.0) -> Bool {
  vest = color_on(tab, middle.plus(0.22, 0.48), zoom)
  is_pale(color_on(tab, middle.plus(0.4, 0.0), zoom)) and vest.g > 180 and vest.b < 120
}

pub fn is_hazard_striped(tab: BrowserTab, block: grid.Block) -> Bool {
  border = List.filled_by(8, k => color_on(tab, middle_of_block(block).plus(F64(k) * 0.1, -1.12)))
  border.any(color => color.r > 220 and color.g > 190 and color.b < 90) and border.any(is_dark)
}

// Checks that these elements are all inside a window of this size, and that none covers another.
pub fn check_apart(tab: BrowserTab, selector: Str, width: Int, height: Int) {
  boxes = tab.bounding_boxes(css(selector))
  for index, box in boxes {
    expect box.x >= 0.0 and box.x + box.width <= F64(width)
    expect box.y >= 0.0 and box.y + box.height <= F64(height)
    expect not boxes[..index].any(other => other.overlaps(box))
  }
}

// ## The mouse and the finger

// Presses at the first point, and lets go at the last.
pub fn drag(tab: BrowserTab, path: [Point], zoom: F64 = 1.0) {
  hold(tab, path, zoom)
  tab.pointer_up()
}

// The same, without letting go.
pub fn hold(tab: BrowserTab, path: [Point], zoom: F64 = 1.0) {
  for index, point in path {
    (x, y) = pixel_of(tab, point, zoom)
    tab.point_at(css("canvas"), x, y)
    if index == 0 { tab.pointer_down() }
  }
}

// With just one point, it's a tap.
pub fn drag_finger(tab: BrowserTab, path: [Point], finger: Int = 1) {
  for index, point in path {
    (x, y) = pixel_of(tab, point)
    if index == 0 {
      tab.finger_down(css("canvas"), x, y, finger: finger)
    } else {
      tab.finger_move(css("canvas"), x, y, finger: finger)
    }
  }

  tab.finger_up(finger: finger)
}

// Paints a row of aisle from wall to wall, the way that it already runs.
pub fn paint_row(tab: BrowserTab, row: Int) {
  walls = [0.5, 66.5].map(x => Point { x, y: F64(row * 3) + 0.5 }).list()
  tab.click("Paint aisles")
  drag(tab, if row % 2 == 0 { walls } else { walls.reversed() })
  wait(500ms)
}

// Paints each lane by a stroke of its own.
pub fn paint_lanes(tab: BrowserTab, lanes: [Lane]) {
  tab.click("Paint aisles")
  for lane in lanes {
    drag(tab, [lane.start, lane.reversed().start].map(middle_of))
  }
}

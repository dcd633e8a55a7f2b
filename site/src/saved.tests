import test_tabs { BrowserTab, css, open_tab, wait }
import ./viewer { listed, middle_of, middle_of_block, open_warehouse, paint_lanes, run_shift }
import ./warehouse/lanes { Lane }
import ./warehouse/sample_plans {
  dead_end_text, older_plans, plain_text, round_the_desks, with_paint,
}

with test_tabs

const damage_notice = "The saved plan was damaged, so this is the plain floor."

test "after a reload, the paint, the lanes that it turned and a moving desk are in place" {
  set_time_limit(20m)
  tab = open_warehouse()
  tab.click("Pause")
  viewer.drag(tab, [middle_of_block(60), middle_of_block(16)])
  tab.click("Paint aisles")
  viewer.drag(tab, [middle_of(6), middle_of(0)])
  wait(100ms)
  expect tab.stored(:local, "plan") == seal(
    spell(with_paint([Lane { start: 6, direction: :west }])).replace("23,31,60", "16,23,31")
  )

  tab.reload()
  viewer.watch(tab, 1s)
  expect tab.is_visible("1 of 40 lanes") and not tab.is_visible(damage_notice)
  expect viewer.has_desk(tab, 16) and not viewer.has_desk(tab, 60)
}

test "a saved plan that's no good gives the plain floor, and a notice just once" {
  set_time_limit(20m)
  tab = open_warehouse()
  for text in [
    seal(plain_text.replace("23,31", "31,31").replace(":e", ":E")),
    seal(dead_end_text.replace(":w", ":W")),
    seal(plain_text.replace(":e", ":E"))[..200].text(),
  ] {
    tab.store(:local, "plan", text)
    tab.reload()
    wait(500ms)
    expect tab.is_visible(damage_notice) and tab.is_visible("0 of 40 lanes")
  }

  tab.reload()
  viewer.watch(tab, 500ms)
  expect tab.count(css(".toast")) == 0 and viewer.has_desk(tab, 23)
}

test "a plan that's listed outlasts a reload, and scores the same when it's chosen and run again" {
  set_time_limit(20m)
  tab = open_warehouse()
  expect listed(tab) == ["Plain floor: 3,253"]
  tab.store(:local, "best", seal("3253 {plain_text}") + "\nend")
  paint_lanes(tab, round_the_desks())
  run_shift(tab)
  expect tab.is_visible("205 above the plain floor's 3,253")

  tab.reload()
  wait(500ms)
  both: List<Text> = ["No. 1: 3,458", "No. 2: 3,253", "Plain floor: 3,253"]
  expect tab.is_visible("20 of 40 lanes") and listed(tab) == both
  tab.click("Best plans")
  expect [1, 2].map(place => tab.count(css(".choices li:nth-child({place}) path"))) == [20, 0]
  tab.click(css(".choices li:last-child button"))
  wait(500ms)
  expect tab.is_visible("0 of 40 lanes") and tab.stored(:local, "plan") == seal(plain_text)

  tab.press_in("Best plans", "enter")
  tab.press("tab")
  tab.press("enter")
  run_shift(tab)
  expect tab.is_visible("3,458 orders shipped")
  tab.press("escape")
  expect listed(tab) == both
}

test "two older plans with the same paint both stay listed, and each has its own arrows" {
  set_time_limit(20m)
  tab = open_warehouse()
  [(higher, _), (lower, _)] = older_plans else never
  list = "{seal("3278 {higher}")}\n{seal("3162 {lower}")}\nend"
  tab.store(:local, "best", list)
  tab.store(:local, "plan", seal(lower))
  tab.reload()
  wait(500ms)

  // Any input saves the plan that's on the floor, if it isn't the saved one.
  tab.click("Zoom in")
  wait(500ms)
  expect tab.is_visible("1 of 40 lanes") and tab.stored(:local, "plan") == seal(lower)
  expect listed(tab) == ["No. 1: 3,278", "No. 2: 3,162", "Plain floor: 3,253"]

  tab.click("Best plans")
  tab.click(css(".choices li:first-child button"))
  wait(500ms)
  expect tab.stored(:local, "plan") == seal(higher) and tab.stored(:local, "best") == list
}

test "the sound plans on the list are still there when the plan and another entry are damaged" {
  tab = open_tab("/")
  tab.store(:local, "plan", seal(dead_end_text), is_heard: false)
  tab.store(
    :local,
    "best",
    "{seal("3300 {dead_end_text}")}\n{seal("3253 {plain_text}")}\nend",
    is_heard: false,
  )
  tab.reload()
  wait(100ms)
  expect tab.is_visible(damage_notice)
  expect tab.is_visible("Part of the saved list of best plans was damaged, and has been left out.")
  expect listed(tab) == ["No. 1: 3,253", "Plain floor: 3,253"]

  tab.reload()
  wait(100ms)
  expect tab.count(css(".toast")) == 0 and listed(tab).size == 2
}

test "a score from another tab is shown, and isn't lost even if this tab never heard of it" {
  set_time_limit(20m)
  tab = open_warehouse()
  first = seal("3300 {plain_text.replace("23", "24")}")
  second = seal("3253 {plain_text.replace("23", "25")}")
  tab.store(:local, "best", "{first}\nend")
  wait(100ms)
  expect listed(tab) == ["No. 1: 3,300", "Plain floor: 3,253"]

  tab.store(:local, "best", "{first}\n{second}\nend", is_heard: false)
  run_shift(tab)
  expect tab.stored(:local, "best") == "{first}\n{second}\n{seal("3253 {plain_text}")}\nend"
}

test "where nothing can be saved, a whole shift is still listed, and an abandoned one isn't" {
  set_time_limit(20m)
  tab = open_warehouse()
  tab.set_storage_full(true)
  tab.click("Run a shift")
  wait(1s)
  tab.click("Abandon the shift")
  wait(100ms)
  expect listed(tab) == ["Plain floor: 3,253"]

  run_shift(tab)
  expect tab.is_visible("3,253 orders shipped")
  expect tab.is_visible("This browser can't save, so your changes will be lost when you leave.")
  tab.press("escape")
  expect listed(tab) == ["No. 1: 3,253", "Plain floor: 3,253"]
}

test "in a plan's picture, each painted lane fills its aisle and both crossings, and no more" {
  set_time_limit(20m)
  tab = open_tab("/")
  plan = with_paint(round_the_desks())
  tab.store(:local, "best", seal("3458 {spell(plan)}") + "\nend")
  tab.click("Best plans")
  wait(1s)
  picture = tab.bounding_box(css(".choices li:first-child svg"))
  bands = tab.bounding_boxes(css(".choices li:first-child path"))
  scale = picture.width / 69.0
  for index, lane in plan.aisles.painted_lanes() {
    (band, from, to) = (bands[index], middle_of(lane.start), middle_of(lane.reversed().start))
    seen = [band.x - picture.x, band.y - picture.y, band.width, band.height]
    aisle = [
      min(from.x, to.x) + 0.5,
      min(from.y, to.y) + 0.5,
      (to.x - from.x).abs() + 1.0,
      (to.y - from.y).abs() + 1.0,
    ]
    for k, squares in aisle { expect (seen[k] / scale - squares).abs() < 0.1 }
  }
}

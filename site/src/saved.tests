import test_tabs { css, wait }
import ./spelling { dead_end_text, plain_text }
import ./viewer { middle_of, middle_of_block, open_warehouse }
import ./warehouse/aisles { Lane }
import ./warehouse/plan { with_paint }

with test_tabs

const damage_notice = "The saved plan was damaged, so this is the plain floor."

test "after a reload, the paint, the lanes that it turned and a moving desk are in place" {
  set_time_limit(5m)
  tab = open_warehouse()
  tab.click("Pause")
  viewer.drag(tab, [middle_of_block(60), middle_of_block(16)])
  tab.click("Paint aisles")
  viewer.drag(tab, [middle_of(6), middle_of(0)])
  wait(100ms)
  expect tab.stored(:local, "plan") == seal(
    spell(with_paint([Lane { start: 6, direction: :west }])).replace("23,31,60", "16,23,31")
  )

  tab.reload()
  viewer.watch(tab, 1s)
  expect tab.is_visible("1 of 40 lanes") and not tab.is_visible(damage_notice)
  expect viewer.has_desk(tab, 16) and not viewer.has_desk(tab, 60)
}

test "a saved plan that's no good gives the plain floor, and a notice just once" {
  set_time_limit(5m)
  tab = open_warehouse()
  for text in [
    seal(plain_text.replace("23,31", "31,31").replace(":e", ":E")),
    seal(dead_end_text.replace(":w", ":W")),
    seal(plain_text.replace(":e", ":E"))[..200].text(),
  ] {
    tab.store(:local, "plan", text)
    tab.reload()
    wait(500ms)
    expect tab.is_visible(damage_notice) and tab.is_visible("0 of 40 lanes")
  }

  tab.reload()
  viewer.watch(tab, 500ms)
  expect tab.count(css(".toast")) == 0 and viewer.has_desk(tab, 23)
}

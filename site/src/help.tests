import test_tabs { css, open_tab, wait }

// What a key does that types this character. Keyboards differ in which ones need Shift.
fn typed(character: Str, shift: Bool) -> Action? {
  var keys = Listener()
  action_for(edit keys, KeyEvent { key: character, shift })
}

test "each digit or sign that Help lists works whether or not it's typed with Shift" {
  shift = each(false, true)
  for command in commands {
    character = if command.keys == "plus" { "+" } else { command.keys[..] }
    if character.size == 1 and character[0] is not 'a'..='z' {
      expect typed(character, shift) == command.id
    }
  }
}

test "= zooms in as + does, and the browser keeps its own keys for zooming" {
  expect typed("=", each(false, true)) == some(:send(:zoom(2)))
  var keys = Listener()
  key = KeyEvent { key: each("+", "=", "-"), ctrl: true, shift: each(false, true) }
  expect action_for(edit keys, key) is none
}

test "the help sheet opens and closes, and the keys that it lists work" with test_tabs {
  tab = open_tab("/")
  tab.press("?")
  expect tab.is_visible("How it works") and tab.is_visible("Run or abandon a shift")
  expect tab.texts(css("dialog p b")) == ["Run a shift", "The result", "Your best five plans"]
  expect tab.texts(css("dialog li b")).has("Rub out")
  expect tab.has_text(css("dialog"), "a painted lane with the eraser")
  expect tab.has_text(css("dialog"), "the way that it runs gives between 93 less and 52 more.")
  tab.click("Back to the floor")
  expect not tab.is_visible("How it works")

  tab.press("p")
  tab.press("4")
  expect tab.texts(css("button[aria-pressed=true]")).has("Paint aisles")
  expect tab.attribute("Fast", "aria-pressed") == "true"
}

test "the help sheet opens at its top in a short window, and Escape closes it" with test_tabs {
  set_time_limit(20m)
  tab = open_tab("/")
  tab.resize(1100, 600)
  tab.press("?")
  wait(1s)
  expect tab.bounding_box(css("dialog h2")).y > tab.bounding_box(css("dialog")).y
  tab.press("escape")
  expect not tab.is_visible("How it works")
}

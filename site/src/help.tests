// What a key does that types this character. Keyboards differ in which ones need Shift.
fn typed(character: Str, shift: Bool) -> Action? {
  var keys = Listener()
  action_for(edit keys, KeyEvent { key: character, shift })
}

test "each digit or sign that Help lists works whether or not it's typed with Shift" {
  shift = each(false, true)
  for command in commands {
    character = if command.keys == "plus" { "+" } else { command.keys[..] }
    if character.size == 1 and character[0] is not 'a'..='z' {
      expect typed(character, shift) == command.id
    }
  }
}

test "= zooms in as + does, and the browser keeps its own keys for zooming" {
  expect typed("=", each(false, true)) == some(:send(:zoom(2)))
  var keys = Listener()
  key = KeyEvent { key: each("+", "=", "-"), ctrl: true, shift: each(false, true) }
  expect action_for(edit keys, key) is none
}

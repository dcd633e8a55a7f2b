import random
import ./warehouse/places { lane_from }
import ./warehouse/sample_plans { dead_end_text, jammed_text, older_plans, plain_text, with_paint }

expect spell(Plan.plain()) == plain_text and read_plan(plain_text) == Plan.plain()
expect read_plan(jammed_text) is some(plan) and spell(plan) == jammed_text
expect seal("123456789") == "123456789#cbf43926"

test "any plan reads back as it was" (seed: u8, strokes: u8) {
  var rng = random.new(seed), aisles = Aisles()
  for _ in 0..Int(strokes) {
    _ = aisles.paint(lane_from(rng.below(12), rng.below(12), Direction.all[rng.below(4)]))
  }

  blocks = rng.sample(List<Block>.filled_by(grid.block_count, block => block), 5)
  plan = Plan.of(blocks, aisles) else panic("the blocks differ")
  expect unseal(seal(spell(plan))) is some(text) and read_plan(text) == plan
}

test "lanes that were turned round by paint read back turned, and unpainted" {
  plan = read_plan(spell(with_paint([lane_from(1, 0, :west)]))) else panic("it's sound")
  round_the_block = [3, grid.width, 3 * grid.width + 3, grid.width + 6]
  expect round_the_block.filter_map(square => plan.aisles.arrows[square]) == [
    Arrow { direction: :west, is_painted: true },
    Arrow { direction: :south },
    Arrow { direction: :east },
    Arrow { direction: :north },
  ]
  expect plan.painted_count() == 1
}

test "a plan that breaks a rule isn't read" {
  expect read_plan(dead_end_text) is none
  for (sound, broken) in [
    ("23,31", "31,31"), ("23,", ""), ("23,", "1,23,"), ("96", "121"), ("23", "-1"), ("23", "x"),
    (":en", ":es"), (":en", ":e"), (":en", ":een"), (":en", ":é"), (":enes", ":enss"), (":", ""),
  ] {
    expect read_plan(plain_text.replace(sound, broken)) is none
  }
}

test "a saved plan that's cut short or has a character changed is noticed" {
  sealed = seal(plain_text)
  for at in 0..sealed.size {
    expect unseal(sealed[..at]) is none
      and read_plan(plain_text[..min(at, plain_text.size - 1)]) is none
    expect unseal(sealed[..at] + "E" + sealed[at + 1..]) is none
  }
}

// These are the checksums that the older plans were saved with.
expect older_plans.map(((text, _)) => seal(text).replace(text, "")) == ["#6c1f4b80", "#40ae40a2"]

test "a saved plan keeps its arrows, whichever of its lanes are turned or painted" {
  var rng = random.new(each(0..4)), text = plain_text
  for _ in 0..300 {
    at = rng.between(15, text.size - 1)
    letters = if text[at] is 'e' | 'w' | 'E' | 'W' { "ewewEW" } else { "nsnsNS" }
    changed = "{text[..at]}{Char(letters[rng.below(6)])}{text[at + 1..]}"
    plan = read_plan(changed) else continue
    expect spell(plan) == changed
    text = changed
  }

  expect List.filled_by(text.size, at => at).count(at => text[at] != plain_text[at]) > 50
}

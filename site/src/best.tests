import ./warehouse/grid { Block }
import ./warehouse/sample_plans { dead_end_text, plain_text, top_rows, with_desks_on, with_paint }

// Plans that differ in where their first desk is.
fn numbered(number: Block) -> Plan { with_desks_on([number, 31, 60, 90, 96]) }

// Each pair is a plan's number and its score.
fn listing(runs: [(Int, Int)]) -> Best {
  var best = Best()
  for (number, score) in runs { best.add(Entry { plan: numbered(number), score }) }
  best
}

fn Best.pairs(self) -> List<(Int, Int)> {
  @entries.map(entry => (Int(entry.plan.blocks[0]), entry.score))
}

const five: List<(Int, Int)> = [(1, 50), (2, 40), (3, 40), (4, 20), (5, 10)]

test "a sixth that ties with the fifth isn't listed, and one that beats it pushes it off" {
  expect listing(five + [(6, 10)]).pairs() == five
  expect listing(five + [(6, 11)]).pairs() == five[..4] + [(6, 11)]
}

test "a plan that's run again is listed once, in its place" {
  expect listing(five + [(2, 40)]).pairs() == five
  expect listing(five + [(1, 30)]).pairs() == [(2, 40), (3, 40), (1, 30), (4, 20), (5, 10)]
}

type Number = Int where 0 <= it < 12

test "the list is the top five of all the plans that were tried, and reads back as it was" (
  numbers: List<Number>,
) {
  runs = numbers.map(number => (Int(number), number * 7 % 4))
  var firsts = List<(Int, Int)>()
  for run in runs { firsts.push_unique(run) }
  best = listing(runs)
  expect best.pairs() == firsts.sorted_by(((_, score)) => -score)[..min(firsts.size, 5)]
  expect Best.read(best.spell()) == best
}

expect Best.read(seal("3253 {plain_text}") + "\nend").pairs() == [(23, 3253)]

test "a line that's damaged or breaks a rule is left out, and the others stay" {
  sound = listing(five[..3]).spell()
  for line in [
    seal("60 {dead_end_text}"),
    seal("60 {plain_text.replace("23", "31")}"),
    seal("60 {spell(with_paint(top_rows()[..41]))}"),
    seal("-1 {plain_text}"),
    seal("60 {spell(numbered(2))}"),
    seal(plain_text),
    seal("60 {plain_text}").replace("60 ", "90 "),
    "",
  ] {
    expect Best.read(sound.replace("end", "{line}\nend")).pairs() == five[..3]
  }

  expect Best.read(seal("60 {spell(with_paint(top_rows()[..40]))}")).entries.size == 1
}

test "a list that's cut short keeps its whole lines, and isn't taken for a whole list" {
  sound = listing(five[..2]).spell()
  for size in 0..sound.size {
    best = Best.read(sound[..size])
    expect best.pairs() == five[..sound[..size + 1].bytes.count(byte => byte == '\n')]
    expect best.spell() != sound[..size]
  }
}

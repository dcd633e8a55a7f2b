// The list of the best five plans, and how it's written down to be saved.
import ./spelling { read_plan, seal, spell, unseal }
import ./warehouse/plan { Plan }
import ./warehouse/shift { Outcome, is_within_limit, most_painted }

const list_size = 5

// Only this file can make one, from a whole shift's outcome or from a line that it saved.
pub type Entry { pub readonly plan: Plan, pub readonly score: Int }
  claim is_within_limit(@plan)

// The highest is first, and the earlier first on a tie.
pub type Best { pub readonly entries: List<Entry> = [] }
  claim @entries.size <= 5
  claim every later in 0..@entries.size {
    every earlier in 0..later {
      @entries[earlier].score >= @entries[later].score
        and @entries[earlier].plan != @entries[later].plan
    }
  }

pub fn Best.new() -> Best { Best {} }

pub fn Best.record(edit self, outcome: Outcome) {
  // The score goes beside the plan that earned it, and nothing else is added.
  claim every entry in @entries {
    (old @entries).has(entry) or (entry.plan == outcome.plan and entry.score == outcome.score)
  }

  // A new score is only left off, and an old plan only pushed off, by five that are as good.
  claim @entries.any(entry => entry.plan == outcome.plan) or @is_full_down_to(outcome.score)
  claim every entry in old @entries {
    @entries.has(entry) or entry.plan == outcome.plan or @is_full_down_to(entry.score)
  }

  @add(Entry { plan: outcome.plan, score: outcome.score })
}

spec fn Best.is_full_down_to(self, score: Int) -> Bool {
  @entries.size == 5 and @entries[4].score >= score
}

// The other's entries count as the later ones.
pub fn Best.merge(edit self, other: Best) {
  for entry in other.entries { @add(entry) }
}

// A plan that's run again keeps its place. Its score only differs if the warehouse has changed
// since it was saved, and then the new one stands.
fn Best.add(edit self, take entry: Entry) {
  if @entries.has(entry) { return }
  @entries.retain(other => other.plan != entry.plan)
  place = @entries.find_where(other => other.score < entry.score) else @entries.size
  @entries.insert(place, entry)
  if @entries.size > list_size { @entries.pop() }
}

// Each entry is sealed on a line of its own, so that damage to one spares the rest. The last line
// shows that none has been cut off.
pub fn Best.spell(self) -> Text {
  @entries.map(entry => seal("{entry.score} {spell(entry.plan)}") + "\n").join("") + "end"
}

// Leaves out each line that's damaged or breaks a rule.
pub fn Best.read(text: Str) -> Best {
  var best = Best()
  for line in text.lines() {
    entry = read_entry(line) else continue
    if best.entries.all(other => other.plan != entry.plan) { best.add(entry) }
  }

  best
}

fn read_entry(line: Str) -> Entry? {
  (number, some(spelled)) = (try unseal(line)).cut(' ') else return none
  (score, plan) = (try number.to_int(), try read_plan(spelled))
  if score >= 0 and plan.painted_count() <= most_painted { Entry { plan, score } } else { none }
}

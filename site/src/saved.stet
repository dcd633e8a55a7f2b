// What's kept in the browser from one visit to the next.
import storage
import widgets/toasts
import ./best { Best }
import ./spelling { read_plan, seal, spell, unseal }
import ./warehouse/plan { Plan }
import ./warehouse/shift { Outcome }

const plan_key = "plan"
const best_key = "best"

// It lasts for the visit even if it can't be saved.
pub var best = Best()

live other_tabs = storage.watch(best_key, on.outside_change: load_best())

// This tab only saves its plan when that changes, so one that's idle doesn't undo another's work.
var kept_plan: Plan? = none
var has_failed = false

// The plan that the page opens with.
pub fn open_plan() -> Plan {
  plan = saved_plan() else {
    warn("The saved plan was damaged, so this is the plain floor.")
    save(plan_key, seal(spell(Plan.plain())))
    Plan.plain()
  }

  @kept_plan = plan
  plan
}

// It's the plain floor if nothing is saved, and none if what's saved is no good.
fn saved_plan() -> Plan? {
  text = Storage.get(:local, plan_key) else return Plan.plain()
  read_plan(try unseal(text))
}

pub fn keep_plan(take plan: Plan) {
  if @kept_plan == plan { return }
  save(plan_key, seal(spell(plan)))
  @kept_plan = plan
}

// Takes in the saved list, which another tab may have added to.
pub fn load_best() {
  text = Storage.get(:local, best_key) else return
  var merged = Best.read(text)
  is_damaged = merged.spell() != text
  merged.merge(@best)
  @best = merged
  if is_damaged {
    warn("Part of the saved list of best plans was damaged, and has been left out.")
    save(best_key, @best.spell())
  }
}

pub fn keep_score(outcome: Outcome) {
  load_best()
  @best.record(outcome)
  save(best_key, @best.spell())
}

fn save(key: Str, text: Str) {
  if Storage.set(:local, key, text) or @has_failed { return }
  @has_failed = true
  warn("This browser can't save, so your changes will be lost when you leave.")
}

fn warn(text: Str) { toasts.show(text, kind: :warning, duration: 10s) }

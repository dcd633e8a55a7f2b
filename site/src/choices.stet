// The best five plans and the plain floor, to choose from.
import icons { Icon }
import widgets/dialog { Dialog }
import ./controls
import ./saved
import ./thumbnail { Thumbnail }
import ./warehouse/plan { Plan }
import ./warehouse/shift { plain_parts }

var is_open = false

pub view ChoicesButton() {
  <button
    class="ghost icon"
    aria-label="Best plans"
    data-tip="Your best five plans"
    on.click={@is_open = true}
  >
    <Icon name={icons.trophy}/>
  </button>
}

pub view ChoicesDialog() {
  if @is_open {
    <Dialog class="choices" aria-label="Your best plans" on.close={@is_open = false}>
      <h2 tabindex="-1" autofocus>"Your best plans"</h2>
      <p>
        if saved.best.entries.is_empty() { "Run a shift to put a plan here. " }
        "Choosing one starts the warehouse afresh with it, in place of the plan on the floor."
      </p>
      <ol>
        for place, entry in saved.best.entries key place {
          <Choice title="No. {place + 1}" plan={entry.plan} score={entry.score}/>
        }
        <Choice title="Plain floor" plan={Plan.plain()} score={plain_parts.sum()}/>
      </ol>
      <footer>
        <button class="primary" on.click={@is_open = false}>"Back to the floor"</button>
      </footer>
    </Dialog>
  }
}

view Choice(title: Str, plan: Plan, score: Int) {
  <li>
    <button
      class="plain"
      on.click={
        controls.send(:choose_plan(plan))
        @is_open = false
      }
    >
      <span>"{title}: "<b>{score.with_commas()}</b></span>
      <Thumbnail
        plan={plan}
        label={plan.painted_count().with_noun("painted lane", "painted lanes")}
      />
    </button>
  </li>
}

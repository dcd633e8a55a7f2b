// The result of the latest whole shift.
import fields { Fields }
import icons { Icon }
import extra/data_table
import widgets/dialog { Dialog }
import ./chart { Chart }
import ./thumbnail { Thumbnail }
import ./warehouse/shift { Outcome, plain_parts }
import ./warehouse/ticks { ticks_per_second }

var latest: Outcome? = none
var is_open = false
var shows_map = false

// The shift whose map is over the floor.
pub live mapped: Outcome? = if @shows_map { @latest } else { none }

pub fn present(take outcome: Outcome) { (@latest, @is_open, @shows_map) = (outcome, true, true) }

pub fn hide_map() { @shows_map = false }

fn against_plain(score: Int) -> Text {
  lead = score - plain_parts.sum()
  if lead == 0 { return "Level with the plain floor" }
  side = if lead > 0 { "above" } else { "below" }
  "{lead.abs().with_commas()} {side} the plain floor's {plain_parts.sum().with_commas()}"
}

expect against_plain(3253) == "Level with the plain floor"
expect against_plain(3458) == "205 above the plain floor's 3,253"
expect against_plain(1509) == "1,744 below the plain floor's 3,253"

pub view ResultButtons() {
  <button
    class="ghost icon"
    aria-label="Result"
    data-tip="The latest shift's result"
    disabled={@latest is none}
    on.click={@is_open = true}
  >
    <Icon name={icons.chart_column}/>
  </button>
  <button
    class="ghost icon"
    aria-label="Map"
    aria-pressed={@shows_map}
    data-tip="Show or hide where robots stood blocked"
    disabled={@latest is none}
    on.click={@shows_map = not @shows_map}
  >
    <Icon name={icons.map}/>
  </button>
}

pub view ResultDialog() {
  if @is_open and @latest is some(outcome) {
    <Dialog class="result" aria-label="The shift's result" on.close={@is_open = false}>
      <hgroup>
        <h2 tabindex="-1" autofocus>"{outcome.score.with_commas()} orders shipped"</h2>
        <p>{against_plain(outcome.score)}</p>
      </hgroup>
      <Chart parts={outcome.tally.parts}/>
      <div class="desks">
        <Thumbnail
          plan={outcome.plan}
          label="Where the desks stood. They're numbered in rows from the top left."
          numbers_desks={true}
        />
        <DeskTable outcome={outcome}/>
      </div>
      <p>
        "A desk is held back while a shelf is late. The map on the floor is red where robots stood blocked, and stronger for longer."
      </p>
      <footer>
        <button on.click={@shows_map = not @shows_map}>
          if @shows_map { "Hide the map" } else { "Show the map" }
        </button>
        <button class="primary" on.click={@is_open = false}>"Back to the floor"</button>
      </footer>
    </Dialog>
  }
}

// Its times are in seconds.
data DeskRow { desk: Int, shipped: Int, longest_wait: F64, held_back: F64 }
DeskRow is Fields

fn rows_of(outcome: Outcome) -> List<DeskRow> {
  List.filled_by(outcome.tally.desks.size, desk => {
    tally = outcome.tally.desks[desk]
    DeskRow {
      desk: desk + 1,
      shipped: tally.shipped,
      longest_wait: F64(tally.longest_wait_ticks) / F64(ticks_per_second),
      held_back: F64(tally.held_back_ticks) / F64(ticks_per_second),
    }
  })
}

view DeskTable(outcome: Outcome) {
  live columns = [
    data_table.column("desk", "Desk"),
    data_table.column("shipped", "Orders"),
    data_table.column("longest_wait", "Longest wait"),
    data_table.column("held_back", "Held back"),
  ]
  live table = data_table.table(rows_of(outcome), row => "{row.desk}", @columns)

  <data_table.Table table={@table} label="Desks" cards={false}>
    view cell(row, field) {
      match field {
        "longest_wait" => "{row.longest_wait.to_fixed(1)} s"
        "held_back" => "{row.held_back.to_fixed(1)} s"
        else => "{@table.cell_text(row, field)}"
      }
    }
  </data_table.Table>
}

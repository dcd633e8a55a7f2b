// The help sheet, and the keyboard's shortcuts, which it lists.
import icons { Icon }
import extra/gestures { Motion }
import widgets/dialog { Dialog }
import widgets/shortcuts { Command, Listener }
import ./controls { Speed }
import ./input { Input, Tool }

// An arrow key pans by this many pixels.
const pan_pixels = 80.0

type Action = use_tool(Tool) | set_speed(Speed) | send(Input) | use_marker | show_help

var listener = Listener()
var shows_help = false

const commands: List<Command<Action>> = [
  Command { id: :use_tool(:move), label: "Move desks", keys: "m" },
  Command { id: :use_tool(:paint), label: "Paint aisles", keys: "p" },
  Command { id: :use_tool(:rub), label: "Rub out", keys: "e" },
  Command { id: :send(:toggle_ride), label: "Ride along", keys: "r" },
  Command { id: :send(:toggle_shift), label: "Run or abandon a shift", keys: "s" },
  Command { id: :show_help, label: "Help", keys: "?" },
  Command { id: :set_speed(:paused), label: "Pause", keys: "1" },
  Command { id: :set_speed(:slow), label: "Slow", keys: "2" },
  Command { id: :set_speed(:normal), label: "Normal", keys: "3" },
  Command { id: :set_speed(:fast), label: "Fast", keys: "4" },
  Command { id: :send(:zoom(2)), label: "Zoom in", keys: "plus" },
  Command { id: :send(:zoom(0.5)), label: "Zoom out", keys: "-" },
  Command { id: pan(1.0, 0.0), label: "Look left", keys: "left" },
  Command { id: pan(-1.0, 0.0), label: "Look right", keys: "right" },
  Command { id: pan(0.0, 1.0), label: "Look up", keys: "up" },
  Command { id: pan(0.0, -1.0), label: "Look down", keys: "down" },
  Command { id: :send(:move_marker(:west)), label: "Marker left", keys: "shift+left" },
  Command { id: :send(:move_marker(:east)), label: "Marker right", keys: "shift+right" },
  Command { id: :send(:move_marker(:north)), label: "Marker up", keys: "shift+up" },
  Command { id: :send(:move_marker(:south)), label: "Marker down", keys: "shift+down" },
  Command { id: :use_marker, label: "Grab or drop a desk, brush or eraser", keys: "g" },
  Command { id: :send(:cancel), label: "Put the marker away", keys: "escape" },
]

// These aren't listed. The listener ignores Shift for every sign but +.
const other_zoom_keys: List<Command<Action>> = [
  Command { id: :send(:zoom(2)), label: "Zoom in", keys: "shift+plus" },
  Command { id: :send(:zoom(2)), label: "Zoom in", keys: "=" },
]

fn pan(across: F64, down: F64) -> Action {
  :send(:gesture(Motion { x: 0.0, y: 0.0, dx: across * pan_pixels, dy: down * pan_pixels }))
}

fn action_for(edit keys: Listener, key: KeyEvent) -> Action? {
  keys.press(key, commands + other_zoom_keys)
}

pub fn press(key: KeyEvent) {
  chosen = action_for(edit @listener, key) else return
  match chosen {
    :use_tool(tool) => controls.use_tool(tool)
    :set_speed(speed) => controls.set_speed(speed)
    // A key that's held down would abandon the shift that it had just begun.
    :send(:toggle_shift) if key.repeat => {}
    :send(input) => controls.send(input)
    :use_marker => controls.send(:use_marker(controls.tool))
    :show_help => @shows_help = true
  }
}

pub view Help() {
  <button class="ghost icon" aria-label="Help" data-tip="Help" on.click={@shows_help = true}>
    <Icon name={icons.circle_question_mark}/>
  </button>
  if @shows_help {
    <Dialog class="help" aria-label="How it works" on.close={@shows_help = false}>
      <h2 tabindex="-1" autofocus>"How it works"</h2>
      <p>
        "The packers stand still. Each desk calls for the shelf that serves the most of its fifty open orders, and a robot brings it. "
        "Then the robot parks it: close by if its goods are warm, which means popular of late, and far out if they're cool."
      </p>
      <p>
        "Zoom in to see all 100,000 goods. White ones are promised to an order. "
        "Drones take the parcels away, and since everything here is rented, it all comes back to fill the gaps."
      </p>
      <ul>
        <li>
          <b>"Drag a desk"</b>
          " to any block. Robots clear the block, and the warm district follows."
        </li>
        <li>
          <b>"Paint an aisle"</b>" to make it an express lane, which runs the way that you draw it."
        </li>
        <li>
          <b>"Rub out"</b>
          " a painted lane with the eraser: click it, or drag along several either way. "
          "Each runs as it does on the plain floor again, unless that would make a dead end."
        </li>
        <li><b>"Start a craze"</b>" by clicking a product, in the bar or on its shelf."</li>
      </ul>
      <p>
        <b>"Run a shift"</b>
        " to score your plan, which is where the desks stand and how the lanes are painted. "
        "The warehouse starts afresh and runs for three minutes of its own time, with a craze for anchors from one minute. "
        "A shift allows 40 painted lanes. You can pause, speed up, zoom and ride, but change nothing, and the same button abandons it."
      </p>
      <p>
        <b>"The result"</b>
        " compares the orders shipped with the plain floor's, and the chart button reopens it. "
        "Its map is red where robots stood blocked, and stays until you press the map button or start another shift. "
        "The same plan always gets the same score, but some of a score is luck: "
        "painting any one lane of the plain floor the way that it runs gives between 93 less and 52 more."
      </p>
      <p>
        <b>"Your best five plans"</b>
        " are behind the trophy, along with the plain floor. Choose one to start afresh with it. "
        "This browser keeps them, and the plan that you're working on."
      </p>
      <div class="wide-only"><shortcuts.Sheet commands={commands}/></div>
      <footer>
        <button class="primary" on.click={@shows_help = false}>"Back to the floor"</button>
      </footer>
    </Dialog>
  }
}

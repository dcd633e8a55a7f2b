// The canvas and the buttons. They only queue Inputs, which the world takes at its next frame.
import browser
import icons { Icon }
import shading { Vec2, vec2 }
import extra/gestures
import extra/zoomable/buttons
import ./input { Input, Tool }
import ./warehouse/shift { most_painted }

pub table Speed | label: Str | factor: F64 | icon: icons.Drawing {
  paused        | "Pause"    | 0.0         | icons.pause
  slow          | "Slow"     | 0.2         | icons.snail
  normal        | "Normal"   | 1.0         | icons.play
  fast          | "Fast"     | 5.0         | icons.fast_forward
}

pub var speed = Speed.normal
pub var tool = Tool.move

var inputs: List<Input> = []
var pointers = gestures.Pointers.new()

// Whatever was still in hand would go on doing the last tool's work.
pub fn use_tool(choice: Tool) {
  if choice != @tool { send(:empty_hand) }
  @tool = choice
}

pub fn set_speed(choice: Speed) { @speed = choice }

pub fn unpause() {
  if @speed == :paused { @speed = :normal }
}

pub fn send(input: Input) { @inputs.push(input) }

pub fn take_inputs() -> List<Input> { replace(edit @inputs, []) }

fn pixel_of(event: PointerEvent) -> Vec2 { vec2(F32(event.x), F32(event.y)) }

// A second finger, or another button of the mouse, only moves the camera.
fn press(event: PointerEvent) {
  @pointers.press(event)
  send(
    if @pointers.count() == 1 and event.button == 0 {
      :press(pixel_of(event), @tool)
    } else {
      :cancel
    }
  )
}

fn lift(event: PointerEvent) {
  is_tap = @pointers.lift(event) and event.button == 0
  send(if is_tap { :tap(pixel_of(event), @tool) } else { :release })
}

pub view Canvas(on.ready: HTMLCanvasElement) {
  <canvas
    role="img"
    aria-label="A warehouse from above, where robots carry shelves of colored goods to five packing desks."
    class={@tool.name}
    on.mount={on.ready(element)}
    on.pointerdown={press(event)}
    on.pointermove={if @pointers.move(event) is some(motion) { send(:gesture(motion)) }}
    on.pointerup={lift(event)}
    on.pointercancel={
      @pointers.cancel(event)
      send(:cancel)
    }
    on.wheel.prevent={send(:gesture(gestures.wheel(event, always_zooms: true)))}
  ></canvas>
}

pub view ToolButtons(has_paint: Bool) {
  <div class="segmented" role="group" aria-label="Tool">
    <button
      aria-pressed={@tool == :move}
      data-tip="Drag a desk to move it, or the floor to look around"
      on.click={use_tool(:move)}
    >
      <Icon name={icons.hand}/><span>"Move desks"</span>
    </button>
    <button
      aria-pressed={@tool == :paint}
      data-tip="Draw a one-way express lane"
      on.click={use_tool(:paint)}
    >
      <Icon name={icons.paint_roller}/><span>"Paint aisles"</span>
    </button>
    <button
      aria-pressed={@tool == :rub}
      data-tip="Click a painted lane, or drag along it, to rub it out"
      on.click={use_tool(:rub)}
    >
      <Icon name={icons.eraser}/><span>"Rub out"</span>
    </button>
  </div>
  <button
    class="ghost icon"
    aria-label="Clear the paint"
    data-tip="Clear the paint"
    disabled={not has_paint}
    on.click={send(:clear_paint)}
  >
    <Icon name={icons.trash_2}/>
  </button>
}

pub view ShiftButton(is_in_shift: Bool, painted_count: Int) {
  <button class="primary" on.click={send(:toggle_shift)}>
    if is_in_shift { "Abandon the shift" } else { "Run a shift" }
  </button>
  <span class="lanes" class.danger={painted_count > most_painted}>
    "{painted_count} of {most_painted} lanes"
  </span>
}

pub view SpeedButtons() {
  <div class="segmented" role="group" aria-label="Speed">
    for choice in Speed.all {
      <button
        class="icon"
        aria-label={choice.label}
        data-tip={choice.label}
        aria-pressed={@speed == choice}
        on.click={@speed = choice}
      >
        <Icon name={choice.icon}/>
      </button>
    }
  </div>
}

pub view RideButton(is_riding: Bool) {
  <button
    class="ghost"
    aria-pressed={is_riding}
    data-tip="Follow a robot through its trip"
    on.click={send(:toggle_ride)}
  >
    <Icon name={icons.bot}/><span>"Ride along"</span>
  </button>
}

pub view ZoomButtons(can_zoom_in: Bool, can_zoom_out: Bool) {
  <div class="zoom">
    <buttons.Buttons
      can_zoom_in={can_zoom_in}
      can_zoom_out={can_zoom_out}
      on.zoom={send(:zoom(F32(value)))}
    />
  </div>
}

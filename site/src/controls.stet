// The canvas and the buttons. They only queue Inputs, which the world takes at its next frame.
import browser
import extra/gestures
import extra/zoomable/buttons
import ./input { Input }

var inputs: List<Input> = []
var pointers = gestures.Pointers.new()

pub fn send(input: Input) { @inputs.push(input) }

pub fn take_inputs() -> List<Input> { replace(edit @inputs, []) }

pub view Canvas(on.ready: HTMLCanvasElement) {
  <canvas
    role="img"
    aria-label="A warehouse from above, where robots carry shelves of colored goods to five packing desks."
    tabindex="0"
    on.mount={on.ready(element)}
    on.pointerdown={@pointers.press(event)}
    on.pointermove={if @pointers.move(event) is some(motion) { send(:gesture(motion)) }}
    on.pointerup={@pointers.lift(event)}
    on.pointercancel={@pointers.cancel(event)}
    on.wheel.prevent={send(:gesture(gestures.wheel(event, always_zooms: true)))}
  ></canvas>
}

pub view ZoomButtons() {
  <buttons.Buttons can_zoom_in={true} can_zoom_out={true} on.zoom={send(:zoom(F32(value)))}/>
}

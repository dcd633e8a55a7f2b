// The page: it runs the world, and draws it on each frame.
import browser
import gpu
import graphics
import shading { vec2 }
import widgets/toasts
import widgets/tooltips { Tooltips }
import ./choices
import ./controls
import ./figures { Countdown, Figures }
import ./help
import ./input { Input }
import ./products { Products }
import ./report { Report }
import ./results
import ./saved
import ./world { World }

// A hidden tab gets no frames, so a longer gap than this is cut short.
const longest_frame_seconds = 0.25

// Figures that changed at every frame would be too quick to read.
const report_milliseconds = 250.0

var report = Report {}
var screen: HTMLCanvasElement? = none
var has_gpu: Bool? = none

// A browser may take its GPU away, as after a long sleep, and then have none for a while.
task find_gpu {
  loop {
    @has_gpu = await gpu.start()
    if @has_gpu == true {
      await gpu.lost()
      @has_gpu = none
    }

    await sleep(2s)
  }
}

// The world keeps nothing on the GPU between frames, so it outlives a lost one.
task play {
  run while @screen is some(canvas)

  saved.load_best()
  var world = World.new(saved.open_plan())
  var last_frame = await Window.next_frame()
  var next_report = 0.0
  loop {
    now = await Window.next_frame()
    seconds = min((now - last_frame) / 1000.0, longest_frame_seconds)
    last_frame = now
    if @has_gpu != true { continue }

    graphics.resize_to_display(canvas)
    world.resize(vec2(F32(canvas.client_width), F32(canvas.client_height)))
    inputs = controls.take_inputs()
    for input in inputs { pass_on(edit world, input) }
    if not inputs.is_empty() { saved.keep_plan(world.plan()) }
    for notice in world.take_notices() { toasts.show(notice) }
    world.advance(seconds, controls.speed.factor)
    if world.take_outcome() is some(outcome) {
      saved.keep_score(outcome)
      results.present(outcome)
    }

    world.draw(canvas, controls.tool, results.mapped)
    if now >= next_report or world.is_in_shift() != (@report.shift is not none) {
      show(world.report())
      next_report = now + report_milliseconds
    }
  }
}

fn pass_on(edit world: World, input: Input) {
  was_in_shift = world.is_in_shift()
  world.handle(input)
  if world.is_in_shift() and not was_in_shift {
    controls.unpause()
    results.hide_map()
  }
}

// Announces each craze as it begins, whoever began it.
fn show(latest: Report) {
  for index, before in @report.products {
    if before.craze_left == 0.0 and latest.products[index].craze_left > 0.0 {
      toasts.show("Suddenly everyone wants {before.product.title.lower_ascii()}.")
    }
  }

  @report = latest
}

view Page() {
  <main class="dark" on.keydown={help.press(event)}>
    <header>
      <hgroup>
        <h1>"The Shelves Come to You"</h1>
        <p>
          "Popular goods are warm, and robots park them near the desks. Drag a desk, paint an aisle or start a craze."
        </p>
      </hgroup>
      if @report.shift is some(shift) { <Countdown shift={shift}/> }
      <Figures report={@report}/>
    </header>
    <div class="stage">
      <controls.Canvas on.ready={@screen = value}/>
      if @report.ride is some(caption) { <p class="caption" role="status">{caption}</p> }
      if @has_gpu == false { <p class="no-gpu">"This page needs WebGPU."</p> }
    </div>
    <footer>
      <div class="products-and-zoom">
        <Products reports={@report.products}/>
        <controls.ZoomButtons
          can_zoom_in={@report.can_zoom_in}
          can_zoom_out={@report.can_zoom_out}
        />
      </div>
      <div class="row tools"><controls.ToolButtons has_paint={@report.painted_count > 0}/></div>
      <div class="row shift">
        <controls.ShiftButton
          is_in_shift={@report.shift is not none}
          painted_count={@report.painted_count}
        />
        <results.ResultButtons/>
        <choices.ChoicesButton/>
      </div>
      <div class="row speeds">
        <controls.RideButton is_riding={@report.ride is not none}/>
        <controls.SpeedButtons/>
        <help.Help/>
      </div>
    </footer>
    <choices.ChoicesDialog/>
    <results.ResultDialog/>
    <toasts.ToastList/>
    <Tooltips/>
  </main>
}

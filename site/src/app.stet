// The page: it moves the exchange on, and draws it on each frame.
import browser
import gpu
import graphics
import shading { vec2 }
import ./camera
import ./commands
import ./explainer
import ./feedback
import ./labels
import ./panels
import ./pointer
import ./scene { Scene }
import ./session
import ./stepper

var screen: HTMLCanvasElement? = none
var has_gpu: Bool? = none

// A browser may take its GPU away, as after a long sleep, and then have none for a while.
task find_gpu {
  loop {
    @has_gpu = await gpu.start()
    if @has_gpu == true {
      await gpu.lost()
      @has_gpu = none
    }

    await sleep(2s)
  }
}

task play {
  run while @has_gpu == true and @screen is some(canvas)

  var scene = Scene.of(session.exchange, explainer.step)
  var last_frame = await Window.next_frame()
  loop {
    now = await Window.next_frame()

    // A hidden tab gets no frames, so the gap is limited.
    seconds = min(now - last_frame, 250.0) / 1000.0
    last_frame = now
    let_time_pass(seconds)
    camera.advance(vec2(F32(canvas.client_width), F32(canvas.client_height)))
    pointer.advance(seconds)

    if not scene.shows(session.exchange, explainer.step) {
      scene = Scene.of(session.exchange, explainer.step)
    }

    graphics.resize_to_display(canvas)
    scene.draw(canvas, session.exchange, camera.layout, camera.viewport, feedback.overlay)
  }
}

// The real board and the operator stand still under an explanation.
fn let_time_pass(seconds: F64) {
  claim if old explainer.is_open { session.advance never called }

  if not explainer.is_open { session.advance(seconds, pointer.is_holding) }
}

view Page() {
  <main class="dark" class.explaining={explainer.is_open} on.keydown={commands.press(event)}>
    <panels.Masthead/>
    <div class="board">
      <canvas
        id="board"
        role="application"
        tabindex="0"
        aria-label="Streams of colored beads cross a lattice of switches, from inputs on the left to outputs on the right. The arrow keys move among them."
        on.mount={@screen = element}
        on.pointerdown={pointer.press(event)}
        on.pointermove={pointer.move(event)}
        on.pointerup={pointer.lift(event)}
        on.pointercancel={pointer.cancel(event)}
        on.pointerleave={pointer.leave()}
        on.wheel={pointer.turn_wheel(event)}
        on.keydown={pointer.press_key(event)}
        on.blur={pointer.let_go()}
      ></canvas>
      <labels.EdgeNames/>
      <labels.JackNumbers/>
      <labels.StreamNumbers/>
      <labels.PointerLabel/>
      if @has_gpu == false { <p class="alert">"This page needs WebGPU."</p> }
    </div>
    if explainer.is_open { <stepper.Stepper/> }
    <panels.Controls/>
    <commands.Popups/>
  </main>
}

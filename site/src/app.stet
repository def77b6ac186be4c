// The page: it moves the exchange on, and draws it on each frame.
import browser
import gpu
import graphics
import shading { Camera2d, Vec2, vec2 }
import ./exchange { Exchange }
import ./layout { Layout }
import ./scene { Scene }

var screen: HTMLCanvasElement? = none
var has_gpu: Bool? = none
var exchange = Exchange.new(8)

// A browser may take its GPU away, as after a long sleep, and then have none for a while.
task find_gpu {
  loop {
    @has_gpu = await gpu.start()
    if @has_gpu == true {
      await gpu.lost()
      @has_gpu = none
    }

    await sleep(2s)
  }
}

task play {
  run while @has_gpu == true and @screen is some(canvas)

  var scene = Scene.of(@exchange), drawn_tick = @exchange.ticks
  var last_frame = await Window.next_frame()
  loop {
    now = await Window.next_frame()

    // A hidden tab gets no frames, so the gap is limited.
    @exchange.advance(min(now - last_frame, 250.0) / 1000.0)
    last_frame = now
    if drawn_tick != @exchange.ticks {
      (scene, drawn_tick) = (Scene.of(@exchange), @exchange.ticks)
    }

    graphics.resize_to_display(canvas)
    size = vec2(F32(canvas.client_width), F32(canvas.client_height))
    scene.draw(canvas, @exchange, Layout.new(@exchange.depth(), size), Camera2d {
      top_left: Vec2.zero(),
      size,
    })
  }
}

view Page() {
  <main>
    <canvas
      role="img"
      aria-label="Streams of colored beads cross a lattice of switches, from inputs on the left to outputs on the right."
      on.mount={@screen = element}
    ></canvas>
    if @has_gpu == false { <p>"This page needs WebGPU."</p> }
  </main>
}

// Draws the board, from the back to the front.
import browser
import gpu
import graphics { Frame }
import ./beads
import ./exchange { Exchange, Version }
import ./film
import ./jacks
import ./jams
import ./layout { Layout }
import ./marks { Overlay }
import ./plan { SwitchId }
import ./stage { Stage, night }
import ./switches
import ./threads
import ./viewport { Viewport }

// The parts of the picture that only change at a tick or a request, which are kept on the GPU in
// between.
pub type Scene {
  version: Version,
  jams: List<SwitchId>,
  wires: gpu.Buffer<threads.Wire>,
  switches: gpu.Buffer<switches.Switch>,
  beads: gpu.Buffer<beads.Bead>,
  jacks: gpu.Buffer<jacks.Jack>,
}

pub fn Scene.of(exchange: Exchange) -> Scene {
  wires = threads.wires(exchange)
  Scene {
    version: exchange.version(),
    jams: exchange.board.plan.jams(),
    wires: gpu.Buffer.of(wires),
    switches: gpu.Buffer.of(switches.all(exchange, wires)),
    beads: gpu.Buffer.of(beads.all(exchange)),
    jacks: gpu.Buffer.of(jacks.all(exchange)),
  }
}

pub fn Scene.shows(self, exchange: Exchange) -> Bool { @version == exchange.version() }

pub fn Scene.draw(
  self,
  canvas: HTMLCanvasElement,
  exchange: Exchange,
  layout: Layout,
  viewport: Viewport,
  overlay: Overlay,
) {
  var frame = Frame.new(canvas)
  camera = viewport.camera()
  stage = Stage {
    layout,
    phase: F32(exchange.phase),
    pixel: camera.size.y / F32(frame.height),
    zoom: F32(viewport.zoom()),
  }

  light = frame.render_to_texture(frame.width, frame.height, night.opaque(), (edit pass) => {
    pass.camera = camera
    threads.draw(edit pass, @wires, stage)
    switches.draw(edit pass, @switches, stage)
    beads.draw(edit pass, @beads, stage)
    jacks.draw(edit pass, @jacks, stage)
    marks.draw(edit pass, exchange.searches.flat_map(search => search.marks(layout)), stage)
    if overlay.dims_board { pass.fill_with_alpha(:alpha, _ => night.with_alpha(0.8)) }
    jams.draw(edit pass, @jams, stage)
    marks.draw(edit pass, overlay.marks, stage)
  })

  film.develop(frame, light)
}

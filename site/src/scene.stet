// Draws the board, from the back to the front.
import browser
import gpu
import graphics { Frame }
import ./beads
import ./exchange { Exchange, Version }
import ./film
import ./jacks
import ./jams
import ./layout { Layout }
import ./marks { Overlay }
import ./plan { SwitchId }
import ./stage { Stage, night }
import ./step { Step }
import ./switches
import ./threads
import ./viewport { Viewport }

// The parts of the picture that only change at a tick or a request, which are kept on the GPU in
// between. If it has a step's number, it shows that step of an explanation in the board's place.
pub type Scene {
  version: Version,
  step_number: Size? = none,
  jams: List<SwitchId>,
  wires: gpu.Buffer<threads.Wire>,
  switches: gpu.Buffer<switches.Switch>,
  beads: gpu.Buffer<beads.Bead>,
  jacks: gpu.Buffer<jacks.Jack>,
}

pub fn Scene.of(exchange: Exchange, step: Step?) -> Scene {
  if step is some(shown) { return Scene.of_step(shown, exchange.version()) }
  wires = threads.wires(exchange)
  Scene {
    version: exchange.version(),
    jams: exchange.board.plan.jams(),
    wires: gpu.Buffer.of(wires),
    switches: gpu.Buffer.of(switches.all(exchange, wires)),
    beads: gpu.Buffer.of(beads.all(exchange)),
    jacks: gpu.Buffer.of(jacks.all(exchange)),
  }
}

fn Scene.of_step(step: Step, version: Version) -> Scene {
  wires = threads.wires_at(step)
  still = switches.at_rest(step.columns, step.depth, wires)
  Scene {
    version,
    step_number: step.number,
    jams: still.filter(switch => switch.is_jammed).map(switch => switch.id()),
    wires: gpu.Buffer.of(wires),
    switches: gpu.Buffer.of(still),
    beads: gpu.Buffer.of(List<beads.Bead>()),
    jacks: gpu.Buffer.of(jacks.all_at(step)),
  }
}

pub fn Scene.shows(self, exchange: Exchange, step: Step?) -> Bool {
  @version == exchange.version() and @step_number == step?.number
}

pub fn Scene.draw(
  self,
  canvas: HTMLCanvasElement,
  exchange: Exchange,
  layout: Layout,
  viewport: Viewport,
  overlay: Overlay,
) {
  var frame = Frame.new(canvas)
  camera = viewport.camera()
  is_still = @step_number is not none
  stage = Stage {
    layout,
    phase: if is_still { threads.still_phase } else { F32(exchange.phase) },
    pixel: camera.size.y / F32(frame.height),
    zoom: F32(viewport.zoom()),
  }

  light = frame.render_to_texture(frame.width, frame.height, night.opaque(), (edit pass) => {
    pass.camera = camera
    marks.draw(edit pass, overlay.shades, stage)
    threads.draw(edit pass, @wires, stage)
    switches.draw(edit pass, @switches, stage)
    beads.draw(edit pass, @beads, stage)
    jacks.draw(edit pass, @jacks, stage)
    if not is_still {
      marks.draw(edit pass, exchange.sparks.flat_map(spark => spark.marks(layout)), stage)
    }

    if overlay.dims_board { pass.fill_with_alpha(:alpha, _ => night.with_alpha(0.8)) }
    jams.draw(edit pass, @jams, stage)
    marks.draw(edit pass, overlay.marks, stage)
  })

  film.develop(frame, light)
}

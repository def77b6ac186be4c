// Draws the board, from the back to the front.
import browser
import gpu
import graphics { Frame, Texture }
import shading { Camera2d, Rgb, Vec2, black, direction, exp, rgb, transparent, vec2 }
import ./beads
import ./exchange { Exchange, Version }
import ./jacks
import ./layout { Layout }
import ./stage { Stage }
import ./switches
import ./threads

const night = rgb(0.003, 0.004, 0.009)

// The parts of the picture that only change at a tick or a request, which are kept on the GPU in
// between.
pub type Scene {
  version: Version,
  wires: gpu.Buffer<threads.Wire>,
  switches: gpu.Buffer<switches.Switch>,
  beads: gpu.Buffer<beads.Bead>,
  jacks: gpu.Buffer<jacks.Jack>,
}

pub fn Scene.of(exchange: Exchange) -> Scene {
  wires = threads.wires(exchange)
  Scene {
    version: exchange.version(),
    wires: gpu.Buffer.of(wires),
    switches: gpu.Buffer.of(switches.all(exchange, wires)),
    beads: gpu.Buffer.of(beads.all(exchange)),
    jacks: gpu.Buffer.of(jacks.all(exchange)),
  }
}

pub fn Scene.shows(self, exchange: Exchange) -> Bool { @version == exchange.version() }

pub fn Scene.draw(
  self,
  canvas: HTMLCanvasElement,
  exchange: Exchange,
  layout: Layout,
  camera: Camera2d,
) {
  var frame = Frame.new(canvas)
  stage = Stage { layout, phase: F32(exchange.phase), pixel: camera.size.y / F32(frame.height) }
  light = frame.render_to_texture(frame.width, frame.height, night.opaque(), (edit pass) => {
    pass.camera = camera
    threads.draw(edit pass, @wires, stage)
    switches.draw(edit pass, @switches, stage)
    beads.draw(edit pass, @beads, stage)
    jacks.draw(edit pass, @jacks, stage)
  })

  frame.render_to_screen(
    black,
    (edit pass) => pass.fill(pixel => expose(pixel.sample(light, pixel.uv).rgb())),
  )
}

// Lets bright colors fade gently to white, as they do on film.
fn expose(light: Rgb) -> Rgb { light.map(amount => 1 - exp(-1.3 * amount)) }

// The sockets down the two edges, where beads come in and go out. An idle one is an empty ring.
import gpu
import graphics { RenderPass }
import shading { Quad, Rgb, Rgba, Vec2, rgb }
import ./column { Line, first_lines }
import ./exchange { Exchange }
import ./plan { line_count }
import ./stage { Stage }
import ./step { Step }
import ./tartan

const steel = rgb(0.16, 0.19, 0.26)

pub data Jack { post: u32, line: u32, is_busy: Bool, color: Rgb }

// An input shows what has been asked of it. An output shows what's arriving, which can be some
// seconds behind.
pub fn all(exchange: Exchange) -> List<Jack> {
  (board, depth) = (exchange.board, exchange.depth())
  var jacks = List.filled_by(line_count(depth), line => Jack {
    post: u32(board.columns.size + 1),
    line: u32(line),
    is_busy: false,
    color: steel,
  })

  last_slot = board.slots.size - 1
  for bead in board.slots[last_slot].rank.beads {
    jacks[bead.line].is_busy = true
    jacks[bead.line].color = lamp(exchange, last_slot, bead.input)
  }

  for line in 0..line_count(depth) {
    is_busy = board.plan.pairing.output_of[line] is not none
    color = if is_busy { lamp(exchange, 0, Line(line)) } else { steel }
    jacks.push(Jack { post: 0, line: u32(line), is_busy, color })
  }

  jacks
}

// In an explanation, both edges show what was asked for.
pub fn all_at(step: Step) -> List<Jack> {
  featured = step.featured()
  var jacks = List<Jack>()
  for line in first_lines(line_count(step.depth)) {
    at_input = step.pairing.output_of[line].map(_ => line)
    for (post, stream) in [(0, at_input), (2 * step.depth, step.pairing.input_of[line])] {
      color = stream.map(input => tartan.still_color_of(input, step.depth, featured.has(input)))
      jacks.push(Jack {
        post: u32(post),
        line,
        is_busy: stream is not none,
        color: color else steel,
      })
    }
  }

  jacks
}

// A jack is far wider than a thread, so it takes only a little of the glow, or it would turn white.
fn lamp(exchange: Exchange, slot: Size, input: Line) -> Rgb {
  tartan.color_of(input, exchange.depth()) * (0.8 + exchange.dye(slot, input).glow * 0.9)
}

pub fn draw(edit pass: RenderPass, jacks: gpu.Buffer<Jack>, stage: Stage) {
  pass.draw_quads(
    jacks,
    :alpha,
    jack => Quad.square(
      stage.layout.point(jack.post, jack.line),
      stage.layout.jack_reach().x + stage.pixel,
    ),
    (pixel, jack) => jack.color_at(
      pixel.position_2d() - stage.layout.point(jack.post, jack.line),
      stage,
    ),
  )
}

// `at` is measured from the jack's center.
fn Jack.color_at(self, at: Vec2, stage: Stage) -> Rgba {
  (outside, radius) = (stage.outside_jack(at), stage.layout.jack_reach().y)
  from_middle = 1 + outside / radius
  ring = stage.coverage((0.72 - from_middle) * radius)
  middle = if @is_busy { @color * (1.5 - from_middle * 1.7) } else { @color * 0.03 }
  middle.mix(@color * 0.9, ring).with_alpha(stage.coverage(outside))
}

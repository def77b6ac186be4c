// The wires. Each stretch of one takes the color of the bead that's on it, so a change of route can
// be seen to run along the board.
import gpu
import graphics { RenderPass }
import shading { Quad, Rgba, Vec2, rgb }
import ./board { slots_per_gap }
import ./exchange { Exchange }
import ./glow { Dye }
import ./plan { Depth, line_count }
import ./stage { Stage, distance_to_segment }
import ./step { Step }
import ./tartan

const bare_wire = Dye { color: rgb(0.045, 0.055, 0.09) }

// A glowing thread's radius is greater by up to this much.
const glow_swell: F32 = 0.8

// A wire shows the ranks in its own gap, and the tail of the one that's in the next switch.
const ranks_per_wire = slots_per_gap + 1

// It runs from this post to the next. `dyes` has one for each rank, from left to right.
pub data Wire { post: u32, line: u32, dyes: [Dye; ranks_per_wire] = [bare_wire; ranks_per_wire] }

// They're in order of post, and then of line.
fn bare_wires(depth: Depth) -> List<Wire> {
  lines = line_count(depth)
  List.filled_by(2 * depth * lines, at => Wire { post: u32(at / lines), line: u32(at % lines) })
}

pub fn wires(exchange: Exchange) -> List<Wire> {
  board = exchange.board
  lines = line_count(exchange.depth())
  var all = bare_wires(exchange.depth())
  for at, slot in board.slots {
    (post, place) = (at / slots_per_gap, at % slots_per_gap)
    for bead in slot.rank.beads {
      dye = exchange.dye(at, bead.input)
      if post <= board.columns.size { all[post * lines + bead.line].dyes[place] = dye }
      if post > 0 and place == 0 {
        all[(post - 1) * lines + board.line_before(at, bead)].dyes[slots_per_gap] = dye
      }
    }
  }

  all
}

// The phase at which a wire shows none of its last dye, and leaves that to the next switch's track.
pub const still_phase: F32 = 1

// A broken stream has no track through the middle column.
pub fn wires_at(step: Step) -> List<Wire> {
  (lines, featured) = (line_count(step.depth), step.featured())
  var all = bare_wires(step.depth)
  for input in step.pairing.busy_inputs() {
    dye = Dye { color: tartan.still_color_of(input, step.depth, featured.has(input)) }
    for post, line in step.route_of(input) { all[post * lines + line].dyes.fill(dye) }
  }

  middle = step.depth - 1
  for input in step.broken() {
    all[middle * lines + step.route_of(input)[middle]].dyes[slots_per_gap] = bare_wire
  }

  all
}

pub fn draw(edit pass: RenderPass, wires: gpu.Buffer<Wire>, stage: Stage) {
  pass.draw_quads(
    wires,
    :add,
    wire => wire.quad(stage),
    (pixel, wire) => wire.color_at(pixel.position_2d(), stage),
  )
}

fn Wire.quad(self, stage: Stage) -> Quad {
  (from, to) = stage.layout.wire(@post, @line)
  Quad.stroke(from, to, stage.thread_radius() + glow_swell / stage.zoom + stage.pixel)
}

fn Wire.color_at(self, at: Vec2, stage: Stage) -> Rgba {
  (from, to) = stage.layout.wire(@post, @line)
  dye = @dyes[stage.rank_on_wire(at, from, to)]
  radius = stage.thread_radius() + dye.glow * glow_swell / stage.zoom
  (dye.color * 0.34).with_alpha(stage.coverage(distance_to_segment(at, from, to) - radius))
}

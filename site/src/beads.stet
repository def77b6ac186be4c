// The beads. The rules move them a whole slot at each tick, and here they glide in between.
import gpu
import graphics { RenderPass }
import shading { Quad, Rgb, Rgba, Vec2, exp, mix, saturate, white }
import ./board { slots_per_gap }
import ./exchange { Exchange }
import ./stage { Stage, on_track }
import ./tartan

// `lag` runs from -0.5 to 0.5. It staggers a rank's beads, so that neighbors don't run together.
pub data Bead { slot: u32, line: u32, line_before: u32, lag: F32, size: F32, color: Rgb }

pub fn all(exchange: Exchange) -> List<Bead> {
  var beads = List<Bead>()
  for at, slot in exchange.board.slots {
    size = tartan.bead_size(exchange.ticks - at)
    for bead in slot.rank.beads {
      dye = exchange.dye(at, bead.input)
      beads.push(Bead {
        slot: u32(at),
        line: bead.line,
        line_before: exchange.board.line_before(at, bead),
        lag: tartan.twill(bead.input),
        size: size * (1 + dye.glow * 0.4),
        color: dye.color,
      })
    }
  }

  beads
}

pub fn draw(edit pass: RenderPass, beads: gpu.Buffer<Bead>, stage: Stage) {
  pass.draw_quads(
    beads,
    :alpha,
    bead => Quad.square(bead.position(stage), bead.radius(stage) + stage.pixel),
    (pixel, bead) => bead.color_at((pixel.uv * 2 - 1) * (bead.radius(stage) + stage.pixel), stage),
  )
}

// Beads are smaller toward the middle of the board, where the slots are short and they'd crowd.
fn Bead.radius(self, stage: Stage) -> F32 {
  from_middle = ((F32(@slot) + stage.phase) / slots_per_gap / F32(stage.layout.depth) - 1).abs()
  stage.bead_radius() * @size * mix(0.72, 1.15, from_middle)
}

// A bead is never so far out of step that it's in a switch at a tick, which is when switches move.
pub fn Bead.position(self, stage: Stage) -> Vec2 {
  (layout, span) = (stage.layout, stage.switch_span())
  post = @slot / slots_per_gap
  past_post = F32(@slot % slots_per_gap) + stage.phase - 0.5 - @lag * (1 - span)
  if past_post > span / 2 and post < layout.last_post() {
    (from, to) = layout.wire(post, @line)
    return from.mix(to, (past_post - span / 2) / (slots_per_gap - span))
  }

  if past_post < -span / 2 and post > 0 {
    (from, to) = layout.wire(post -% 1, @line_before)
    return to.mix(from, (-past_post - span / 2) / (slots_per_gap - span))
  }

  entry = layout.point(post, @line_before) - layout.inset(post)
  exit = layout.point(post, @line) + layout.inset(post)
  on_track(entry, exit, saturate(past_post / span + 0.5))
}

// `at` is measured from the bead's center. It's a ball of glass, lit from the upper left.
fn Bead.color_at(self, at: Vec2, stage: Stage) -> Rgba {
  on_ball = at / @radius(stage)
  shine = exp(-(on_ball + 0.35).length_squared() * 9)
  color = @color * max(1.5 - (on_ball + 0.2).length_squared() * 0.75, 0.2) + white * (shine * 0.7)
  color.with_alpha(stage.coverage(at.length() - @radius(stage)))
}

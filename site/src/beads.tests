import shading { vec2 }
import ./layout { Layout }
import ./plan { Depth }

fn stage_at(depth: Depth, phase: F32) -> Stage {
  Stage { layout: Layout.new(depth, vec2(1200, 700)), phase, pixel: 1 }
}

test "no bead jumps at a tick" {
  depth = Depth(each(3, 5, 8))
  var exchange = Exchange.new(depth)
  before = all(exchange)
  exchange.advance(1.0 / exchange.ticks_per_second() + 1e-9)
  streams = exchange.board.plan.pairing.stream_count()
  for at, bead in all(exchange)[streams..] {
    moved = bead.position(stage_at(depth, 0)) - before[at].position(stage_at(depth, 1))
    expect moved.length() < 0.01
  }
}

test "a bead starts at its input and ends at its output" {
  exchange = Exchange.new(3)
  (beads, stage) = (all(exchange), stage_at(3, 0.5))
  output = exchange.board.plan.pairing.output_of[0] else panic("input 0 starts busy")
  expect beads[0].position(stage) == stage.layout.point(0, 0)
  expect beads[beads.size - 6].position(stage) == stage.layout.point(6, output)
}

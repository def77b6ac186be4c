import random
import shading { vec2 }
import ./beads
import ./exchange { Exchange }
import ./pairing { Pairing }
import ./patterns { Pattern }
import ./plan { Depth, line_count }
import ./report

test "the pointer finds jacks, switches and streams" {
  var board = Board.new(3)
  _ = board.request(Pairing().with_connection(1, 1))
  for _ in 0..board.slots.size { _ = board.tick() }
  layout = Layout.new(3, vec2(1000, 824))
  stage = Stage { layout, phase: 0, pixel: 1 }
  expect at(vec2(2, 290), board, stage, 6) == :input(2)
  expect at(layout.point(6, 7), board, stage, 6) == :output(7)
  expect at(layout.point(2, 7), board, stage, 6) == :switch(SwitchId { column: 1, line: 5 })

  (from, to) = layout.wire(1, 1)
  expect at(from.mix(to, 0.3) + vec2(0, 4), board, stage, 6) == :stream(1)
  expect at(from.mix(to, 0.3) + vec2(0, 40), board, stage, 6) is none
  expect at(vec2(2, -50), board, stage, 6) is none
}

test "on a narrow phone, the left side of a switch isn't taken for the column before it" {
  layout = Layout.new(8, vec2(320, 560))
  point = layout.switch_center(8, 0) - vec2(layout.switch_reach().x * 0.98, 0)
  expect at(point, Board.new(8), Stage { layout, phase: 0, pixel: 1 }, 6)
    == :switch(SwitchId { column: 7, line: 0 })
}

test "every corner of a switch finds that switch or the jack over it, on any board and window" {
  (depth, width) = (Depth(each(3..=8)), F32(each(240, 320, 390, 900, 2560)))
  (board, layout) = (Board.new(depth), Layout.new(depth, vec2(width, 560)))
  stage = Stage { layout, phase: 0, pixel: 1 }
  for index, column in board.columns {
    for line in column.switches(line_count(depth)) {
      for corner in [vec2(-1, -1), vec2(1, -1), vec2(-1, 1), vec2(1, 1)] {
        point = layout.switch_center(u32(index + 1), line) + layout.switch_reach() * corner * 0.98
        row = row_at(point, layout)
        expected: Target = if stage.outside_jack(point - layout.point(0, row)) <= 0 {
          :input(row)
        } else if stage.outside_jack(point - layout.point(layout.last_post(), row)) <= 0 {
          :output(row)
        } else {
          :switch(SwitchId { column: index, line })
        }

        expect at(point, board, stage, 6) == expected
      }
    }
  }
}

// A small board, with up to three changes part of the way across it.
fn caught_changing(seed: u32) -> (Exchange, Stage) {
  var rng = random.new(seed)
  depth = Depth(rng.between(3, 4))
  var exchange = Exchange.new(depth)
  for _ in 0..3 {
    streams = patterns.striped(depth, rng.between(0, line_count(depth)))
    wanted = Pattern.scatter.applied_to(streams, depth, edit rng)
    _ = exchange.request(wanted) catch _ { panic("the board is undamaged") }
    exchange.advance(rng.float() * 3.0)
  }

  layout = Layout.new(depth, vec2(1000, 824))
  (exchange, Stage { layout, phase: F32(exchange.phase), pixel: 1 })
}

// Where two wires cross, either would be a fair answer.
fn is_on_one_wire(point: Vec2, layout: Layout) -> Bool {
  var wires = 0
  for post in 0..layout.last_post() {
    for line in 0..layout.line_count() {
      (from, to) = layout.wire(post, line)
      if distance_to_segment(point, from, to) < 0.1 { wires += 1 }
    }
  }

  wires == 1
}

test "pointing at any bead finds its stream, whatever changes are on their way" (seed: u32) {
  (exchange, stage) = caught_changing(seed)
  drawn = beads.all(exchange)
  for index, bead in exchange.board.slots.flat_map(slot => slot.rank.beads) {
    point = drawn[index].position(stage)
    found = at(point, exchange.board, stage, 6)
    if found is some(:input(_) | :output(_) | :switch(_)) { continue }
    if is_on_one_wire(point, stage.layout) { expect found == :stream(bead.input) }
  }
}

test "the words for any switch or output fit how it's drawn" (seed: u32) {
  (exchange, _) = caught_changing(seed)
  board = exchange.board
  for column_index, column in board.columns {
    for line in column.switches(line_count(exchange.depth())) {
      words = report.describe(:switch(SwitchId { column: column_index, line }), board)
      expect words.starts_with(if column.is_crossed(line) { "A crossed" } else { "A straight" })
    }
  }

  for bead in board.slots[board.slots.size - 1].rank.beads {
    words = report.describe(:output(bead.line), board)
    expect words.lower_ascii().contains("input {bead.input + 1} ")
  }
}

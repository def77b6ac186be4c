import ./requests { drawn_switch, request_call }

test "a switch is noted as thrown at the tick when a change reaches it" {
  var exchange = Exchange.new(3)

  // Inputs 0 and 1 trade by a flip of the first column's top switch, which is in slot 4.
  change = request_call(edit exchange, 0, 7)
  expect change.flip_count == 1
  for _ in 0..4 { exchange.tick() }
  expect exchange.ticks_since_throw(0, 0) > 100

  exchange.tick()
  expect exchange.ticks_since_throw(0, 0) == 0 and exchange.ticks_since_throw(0, 2) > 100
}

// A board of eight lines has 3.8 ticks a second, and 25 slots.
test "a stream that's hung up is still delivered until its last bead is out" {
  var exchange = Exchange.new(3), wanted = copy exchange.board.plan.pairing
  wanted.hang_up(0)
  _ = exchange.request(wanted)
  exchange.advance(0.2)
  expect exchange.ticks == 0

  exchange.advance(6.4)
  expect exchange.ticks == 25 and exchange.delivered == 25 * 6

  exchange.advance(1.0)
  expect exchange.ticks == 28 and exchange.delivered == 25 * 6 + 3 * 5
}

test "the board opens full, at every size" {
  exchange = Exchange.new(Depth(each(3..=8)))
  streams = exchange.board.plan.pairing.stream_count()
  expect streams > 0 and exchange.board.slots.all(slot => slot.rank.beads.size == streams)
}

test "a repair frees every switch" {
  var exchange = Exchange.new(3)
  before = copy exchange.board.plan
  for (column, line) in [(0, 1), (2, 7), (4, 0)] {
    exchange.set_jammed(SwitchId { column, line: Line(line) }, true)
  }

  exchange.repair()
  expect exchange.board.plan == before
}

// The claims leave out a panic, as there would be if a wire led off the board.
test "any traffic can be had, whatever is jammed" (seed: u32) {
  var rng = random.new(seed)
  depth = Depth(rng.between(1, 5))
  var exchange = Exchange.new(depth)
  for _ in 0..4 {
    for _ in 0..rng.below(line_count(depth) * 2) {
      exchange.set_jammed(drawn_switch(depth, edit rng), true)
    }

    streams = rng.between(0, line_count(depth))
    suggested = patterns.with_streams(exchange.board.plan.pairing, depth, streams, edit rng)
    _ = exchange.request_inputs(suggested)
    expect exchange.board.plan.pairing.stream_count() == streams
  }
}

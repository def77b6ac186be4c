import ./exchange { Exchange }
import ./plan { Depth, fits }

test "the operator's requests are all carried, and keep the traffic as it is" {
  depth = Depth(each(3, 6, 8))
  streams = each(1, 6, line_count(depth))
  var rng = random.new(1), plan = Plan.new(depth), operator = Operator()
  _ = plan.rearrange(patterns.striped(depth, streams))

  var changes = 0
  for _ in 0..round.size * weaves.size {
    request = operator.advance(seconds_between_moves, plan, edit rng) else panic("one is due")
    expect fits(request.wanted, depth) and request.wanted.stream_count() == streams
    if request.wanted != plan.pairing { changes += 1 }
    _ = plan.rearrange(request.wanted)
  }

  expect changes > 45
}

test "in 80 calls, the operator hangs up only the inputs that it names" (seed: u32) {
  var rng = random.new(seed), operator = Operator()
  var plan = copy Exchange.new(4).board.plan, pairing = copy plan.pairing
  pairing.hang_up(0)
  pairing.connect(15, pairing.free_outputs(16)[0])
  _ = plan.rearrange(pairing)

  var hang_ups = 0
  for _ in 0..80 {
    request = operator.advance(seconds_between_moves, plan, edit rng) else panic("one is due")
    (were_busy, busy) = (plan.pairing.busy_inputs(), request.wanted.busy_inputs())
    if request.headline.contains("hangs up") {
      expect were_busy.filter(input => not busy.has(input)) is [leaving]
        and request.headline.starts_with("Input {leaving + 1} hangs up. ")
      hang_ups += 1
    } else {
      expect busy == were_busy
    }

    _ = plan.rearrange(request.wanted)
  }

  expect hang_ups == 20
}

test "the operator leaves an empty board alone" {
  var rng = random.new(1), operator = Operator()
  expect operator.advance(60.0, Plan.new(3), edit rng) is none
}

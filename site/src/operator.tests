import ./plan { Depth, fits }

test "the operator's requests are all carried, and keep the traffic as it is" {
  depth = Depth(each(3, 6, 8))
  streams = each(1, 6, line_count(depth))
  var rng = random.new(1), plan = Plan.new(depth), operator = Operator()
  _ = plan.rearrange(patterns.striped(depth, streams))

  var changes = 0
  for _ in 0..round.size * weaves.size {
    request = operator.advance(seconds_between_moves, plan, edit rng) else panic("one is due")
    expect fits(request.wanted, depth) and request.wanted.stream_count() == streams
    if request.wanted != plan.pairing { changes += 1 }
    _ = plan.rearrange(request.wanted)
  }

  expect changes > 45
}

test "the operator leaves an empty board alone" {
  var rng = random.new(1), operator = Operator()
  expect operator.advance(60.0, Plan.new(3), edit rng) is none
}

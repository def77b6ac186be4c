import ./exchange { Exchange }
import ./plan { Depth, fits }

test "the operator's requests are all carried, and keep the traffic as it is" {
  depth = Depth(each(3, 6, 8))
  streams = each(1, 6, line_count(depth))
  var rng = random.new(1), plan = Plan.new(depth), operator = Operator()
  _ = plan.rearrange(patterns.striped(depth, streams))

  var changes = 0
  for _ in 0..round.size * weaves.size {
    request = operator.advance(seconds_between_moves, plan, edit rng) else panic("one is due")
    expect fits(request.wanted, depth) and request.wanted.stream_count() == streams
    if request.wanted != plan.pairing { changes += 1 }
    _ = plan.rearrange(request.wanted)
  }

  expect changes > 45
}

test "in 80 calls, the operator hangs up only the inputs that it names" (seed: u32) {
  var rng = random.new(seed), operator = Operator()
  var plan = copy Exchange.new(4).board.plan, pairing = copy plan.pairing
  pairing.hang_up(0)
  pairing.connect(15, pairing.free_outputs(16)[0])
  _ = plan.rearrange(pairing)

  var hang_ups = 0
  for _ in 0..80 {
    request = operator.advance(seconds_between_moves, plan, edit rng) else panic("one is due")
    (were_busy, busy) = (plan.pairing.busy_inputs(), request.wanted.busy_inputs())
    if request.headline.contains("hangs up") {
      expect were_busy.filter(input => not busy.has(input)) is [leaving]
        and request.headline.starts_with("Input {leaving + 1} hangs up. ")
      hang_ups += 1
    } else {
      expect busy == were_busy
    }

    _ = plan.rearrange(request.wanted)
  }

  expect hang_ups == 20
}

test "the operator leaves an empty board alone" {
  var rng = random.new(1), operator = Operator()
  expect operator.advance(60.0, Plan.new(3), edit rng) is none
}

// The operator picks a band's outputs at random, so this asks until a member gets the one wanted.
fn band_request(member: Line, output: Line, plan: Plan) -> Request {
  var rng = random.new(1)
  loop {
    request = move_band(member, plan, edit rng)
    if request.wanted.output_of[member] == output { return request }
  }
}

test "a band with one busy input is reported as a single call" {
  plan = copy Exchange.new(3).board.plan
  request = band_request(2, 6, plan)
  expect request.wanted.output_of[..8] == [0, 7, 6, none, 2, 3, 4, none]
  expect request.headline == "Input 3 → output 7, trading with input 1"
  expect band_request(2, 0, plan).headline == "Input 3 → output 1"
}

test "a band is reported by how many of its inputs are busy, unless they all are" {
  plan = copy Exchange.new(8).board.plan
  expect band_request(16, 96, plan).headline == "Inputs 17–24 → outputs 97–104"

  request = band_request(24, 96, plan)
  expect request.wanted.output_of[24..32] == [96, 97, 98, none, none, none, none, none]
  expect request.headline == "3 of inputs 25–32 → outputs 97–104"
}

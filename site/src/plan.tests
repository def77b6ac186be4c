import random

// Connects input k to the kth of these outputs.
fn pairing_to(outputs: [Int]) -> Pairing {
  var pairing = Pairing()
  for input, output in outputs { pairing.connect(Line(input), Line(output)) }
  pairing
}

fn expect_carried(plan: Plan, outputs: [Int]) {
  for input, output in outputs { expect plan.route_of(Line(input)).last() == Line(output) }
}

test "a board of any size carries one shuffled pairing after another" (seed: u32) {
  var rng = random.new(seed)
  depth = Depth(rng.between(1, 8))
  var plan = Plan.new(depth), outputs = List.filled_by(line_count(depth), line => Int(line))
  for _ in 0..2 {
    rng.shuffle(edit outputs)
    busy = outputs[..rng.between(1, outputs.size)]
    _ = plan.rearrange(pairing_to(busy))
    expect_carried(plan, busy)
  }
}

test "asking for the same pairing again flips nothing" {
  var plan = Plan.new(3)
  wanted = pairing_to([3, 7, 4, 0, 2, 6, 1, 5])
  expect not plan.rearrange(wanted).is_empty()
  expect plan.rearrange(wanted).is_empty()
}

test "a stream that's in nobody's way keeps its route" {
  var plan = Plan.new(3)
  _ = plan.rearrange(pairing_to([5]))
  before = plan.route_of(0)
  _ = plan.rearrange(pairing_to([5, 2]))
  expect plan.route_of(0) == before
}

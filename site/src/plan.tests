import random
import ./requests { drawn_plan, drawn_request, drawn_switch, jam_drawn_switches }

// Connects input k to the kth of these outputs.
fn pairing_to(outputs: [Int]) -> Pairing {
  var pairing = Pairing()
  for input, output in outputs { pairing.connect(Line(input), Line(output)) }
  pairing
}

fn expect_carried(plan: Plan, outputs: [Int]) {
  for input, output in outputs { expect plan.route_of(Line(input)).last() == Line(output) }
}

test "a board of any size carries one shuffled pairing after another" (seed: u32) {
  var rng = random.new(seed)
  depth = Depth(rng.between(1, 8))
  var plan = Plan.new(depth), outputs = List.filled_by(line_count(depth), line => Int(line))
  for _ in 0..2 {
    rng.shuffle(edit outputs)
    busy = outputs[..rng.between(1, outputs.size)]
    _ = plan.rearrange(pairing_to(busy))
    expect_carried(plan, busy)
  }
}

test "asking for the same pairing again flips nothing" {
  var plan = Plan.new(3)
  wanted = pairing_to([3, 7, 4, 0, 2, 6, 1, 5])
  expect not plan.rearrange(wanted).is_empty()
  expect plan.rearrange(wanted).is_empty()
}

test "a stream that's in nobody's way keeps its route" {
  var plan = Plan.new(3)
  _ = plan.rearrange(pairing_to([5]))
  before = plan.route_of(0)
  _ = plan.rearrange(pairing_to([5, 2]))
  expect plan.route_of(0) == before
}

test "a stream goes round a jam in the middle" {
  var plan = Plan.new(2)
  plan.set_jammed(1, 0, true)
  _ = plan.rearrange(pairing_to([2]))
  expect plan.route_of(0) == [0, 1, 3, 2]
}

test "a request that the jams rule out is refused, and changes nothing" {
  var plan = Plan.new(2)
  _ = plan.rearrange(pairing_to([1, 0]))
  plan.set_jammed(1, 0, true)
  plan.set_jammed(1, 1, true)
  before = copy plan
  expect plan.rearrange(pairing_to([2, 0])) fails
  expect plan == before
}

// The search round jams isn't complete, so this measures it.
test "eight jams on the full board seldom stop a request" {
  var rng = random.new(1), plan = Plan.new(8), outputs = List.filled_by(256, line => Int(line))
  rng.shuffle(edit outputs)
  _ = plan.rearrange(pairing_to(outputs[..216]))
  jam_drawn_switches(edit plan, 8, edit rng)

  var refused = 0
  for _ in 0..200 {
    wanted = plan.pairing.with_connection(Line(rng.below(216)), Line(rng.below(256)))
    _ = plan.rearrange(wanted) catch _ { refused += 1 }
  }

  expect refused <= 10
}

test "a jam changes no route, and leaves the other jams where they are" {
  var plan = Plan.new(3)
  _ = plan.rearrange(pairing_to([3, 7, 4, 0, 2, 6, 1, 5]))
  before = copy plan
  plan.set_jammed(1, 7, true)
  plan.set_jammed(4, 2, true)
  expect plan.jams() == [SwitchId { column: 1, line: 5 }, SwitchId { column: 4, line: 2 }]
  expect every input in 0..8 { plan.route_of(Line(input)) == before.route_of(Line(input)) }

  plan.set_jammed(1, 5, false)
  expect plan.jams() == [SwitchId { column: 4, line: 2 }]
}

// On four lines, 0 → 2 crosses the upper middle switch, which 0 → 0 had straight.
test "a plan can't go back while a switch on an old route is jammed the other way" {
  var plan = Plan.new(2)
  _ = plan.rearrange(pairing_to([0]))
  before = copy plan
  _ = plan.rearrange(pairing_to([2]))
  plan.set_jammed(1, 0, true)
  expect not plan.can_return_to(before)

  plan.set_jammed(1, 0, false)
  expect plan.can_return_to(before)
  plan.return_to(before)
  expect plan == before
}

// The model flips back each switch that it can, and then looks at the routes.
test "a plan goes back to its old routes whenever its jams allow" (seed: u32) {
  var rng = random.new(seed), plan = drawn_plan(Depth(rng.between(1, 4)), edit rng)
  before = copy plan
  _ = plan.rearrange(drawn_request(plan, edit rng)) catch _ { return }
  for _ in 0..rng.below(6) {
    switch = drawn_switch(plan.depth, edit rng)
    plan.set_jammed(switch.column, switch.line, rng.chance(0.8))
  }

  var model = copy plan.columns
  for at, was in before.columns {
    for line in was.switches(line_count(plan.depth)) {
      if model[at].pass(line) != was.pass(line) and not model[at].is_jammed(line) {
        model[at].flip(line)
      }
    }
  }

  has_old_routes = before.pairing.busy_inputs().all(input => {
    every at, line in before.route_of(input) { end_of_wire(model[..at], input) == line }
  })

  expect plan.can_return_to(before) == has_old_routes
  if has_old_routes {
    plan.return_to(before)
    expect plan.columns == model and plan.pairing == before.pairing
  }
}

// Helpers for the tests of the rules: requests, jams and plans to try them on, and their
// explanations. Lines and columns are counted from 0 here, as they are in the rules.
import random { Rng }
import ./change { Change }
import ./column { Line }
import ./exchange { Exchange }
import ./explanation { Explanation }
import ./pairing { Pairing }
import ./patterns { Pattern }
import ./plan { Depth, Plan, SwitchId, column_count, line_count }

pub fn request_call(edit exchange: Exchange, input: Line, output: Line) -> Change {
  exchange.request(exchange.board.plan.pairing.with_connection(input, output))
}

// The third switch down the middle column of eight lines.
pub const middle_jam = SwitchId { column: 2, line: 1 }

// A call on a new board of eight lines.
pub fn explain_call(input: Line, output: Line, jam: SwitchId? = none) -> Explanation {
  var exchange = Exchange.new(3)
  if jam is some(switch) { exchange.set_jammed(switch, true) }
  before = copy exchange.board.plan
  change = request_call(edit exchange, input, output)
  Explanation(before, exchange.board.plan, change.chains, "")
}

pub fn explain_mirror(depth: Depth) -> Explanation {
  var exchange = Exchange.new(depth), rng = random.new(0)
  before = copy exchange.board.plan
  change = exchange.request(Pattern.mirror.applied_to(before.pairing, depth, edit rng))
  Explanation(before, exchange.board.plan, change.chains, "")
}

pub fn drawn_switch(depth: Depth, edit rng: Rng) -> SwitchId {
  SwitchId { column: rng.below(column_count(depth)), line: Line(rng.below(line_count(depth))) }
}

// The same switch may be drawn twice.
pub fn jam_drawn_switches(edit plan: Plan, count: Int, edit rng: Rng) {
  for _ in 0..count {
    switch = drawn_switch(plan.depth, edit rng)
    plan.set_jammed(switch.column, switch.line, true)
  }
}

// It makes this many calls at random, and leaves out any that would cut someone off.
pub fn with_drawn_calls(take pairing: Pairing, depth: Depth, count: Int, edit rng: Rng) -> Pairing {
  lines = line_count(depth)
  for _ in 0..count {
    _ = pairing.connect(Line(rng.below(lines)), Line(rng.below(lines))) catch _ {}
  }

  pairing
}

// A plan with any traffic, and perhaps some jams.
pub fn drawn_plan(depth: Depth, edit rng: Rng) -> Plan {
  streams = rng.between(1, line_count(depth))
  var plan = Plan.new(depth)
  _ = plan.rearrange(patterns.with_streams(Pairing(), depth, streams, edit rng))
  jam_drawn_switches(edit plan, rng.below(depth * 3), edit rng)
  plan
}

// It's a pattern, or else a few calls and trades, perhaps with a hang-up.
pub fn drawn_request(plan: Plan, edit rng: Rng) -> Pairing {
  if rng.chance(0.2) {
    return Pattern.all[rng.below(Pattern.all.size)].applied_to(plan.pairing, plan.depth, edit rng)
  }

  var wanted = plan.pairing
  if rng.chance(0.2) { wanted.hang_up(Line(rng.below(line_count(plan.depth)))) }
  with_drawn_calls(wanted, plan.depth, if rng.chance(0.7) { 1 } else { 4 }, edit rng)
}

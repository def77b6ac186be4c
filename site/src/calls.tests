// Helpers for the tests of explanations, which need requests to explain.
import random { Rng }
import ./column { Line }
import ./exchange { Exchange }
import ./explanation { Explanation }
import ./pairing { Pairing }
import ./patterns { Pattern }
import ./plan { Depth, Plan, SwitchId, column_count, line_count }

// A call on a new board of eight lines. Lines are numbered from 0 here.
pub fn explain_call(input: Line, output: Line, jam: SwitchId? = none) -> Explanation {
  var exchange = Exchange.new(3)
  if jam is some(switch) { exchange.set_jammed(switch, true) }
  before = copy exchange.board.plan
  change = exchange.request(before.pairing.with_connection(input, output))
  Explanation(before, exchange.board.plan, change.chains, "")
}

// The third switch down the middle column of eight lines.
pub const middle_jam = SwitchId { column: 2, line: 1 }

// A plan with any traffic, and perhaps some jams.
pub fn drawn_plan(depth: Depth, edit rng: Rng) -> Plan {
  lines = line_count(depth)
  var plan = Plan.new(depth)
  _ = plan.rearrange(patterns.with_streams(Pairing(), depth, rng.between(1, lines), edit rng))
  for _ in 0..rng.below(depth * 3) {
    plan.set_jammed(rng.below(column_count(depth)), Line(rng.below(lines)), true)
  }

  plan
}

// It's a pattern, or else a few calls and trades, perhaps with a hang-up.
pub fn drawn_request(plan: Plan, edit rng: Rng) -> Pairing {
  if rng.chance(0.2) {
    return Pattern.all[rng.below(Pattern.all.size)].applied_to(plan.pairing, plan.depth, edit rng)
  }

  lines = line_count(plan.depth)
  var wanted = plan.pairing
  if rng.chance(0.2) { wanted.hang_up(Line(rng.below(lines))) }
  for _ in 0..if rng.chance(0.7) { 1 } else { 4 } {
    _ = wanted.connect(Line(rng.below(lines)), Line(rng.below(lines))) catch _ {}
  }

  wanted
}

pub fn explain_mirror(depth: Depth) -> Explanation {
  var exchange = Exchange.new(depth), rng = random.new(0)
  before = copy exchange.board.plan
  change = exchange.request(Pattern.mirror.applied_to(before.pairing, depth, edit rng))
  Explanation(before, exchange.board.plan, change.chains, "")
}

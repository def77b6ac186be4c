import random { Rng }
import ./change { Change }
import ./column { Line }
import ./exchange { Exchange }
import ./flip
import ./patterns
import ./plan { SwitchId, line_count }
import ./requests { drawn_request, drawn_switch, request_call }

fn set_traffic(edit exchange: Exchange, streams: Size, edit rng: Rng) {
  suggested =
    patterns.with_streams(exchange.board.plan.pairing, exchange.depth(), streams, edit rng)
  _ = exchange.request_inputs(suggested, is_traffic: true)
}

fn jam_every_switch(edit exchange: Exchange) {
  for at in 0..40 {
    exchange.set_jammed(SwitchId { column: at / 8, line: Line(at % 8) }, true)
  }
}

// Sending 0 to 3 trades with stream 5, and stream 1 makes way. Stream 2 is left alone.
test "an undo has no spark, and the streams that it moves glow" {
  var exchange = Exchange.new(3)
  _ = request_call(edit exchange, 0, 3)
  exchange.advance(100.0)
  expect exchange.undo() is some(Change { redirected: [0, 5], disturbed: [1], flip_count: 3, .. })
  expect exchange.sparks.is_empty()

  exchange.advance(0.3)
  expect [0, 1, 2, 5].map(input => exchange.dye(0, Line(input)).glow > 0.5)
    == [true, true, false, true]
}

// The first flip for 0 → 3 is of the top left switch. That of 3 → 5 is of one that no stream used.
test "a jam on an old route stops an undo until it's freed, and one elsewhere doesn't" {
  var exchange = Exchange.new(3)
  start = copy exchange.board.plan
  _ = request_call(edit exchange, 0, 3)
  exchange.set_jammed(SwitchId { column: 0, line: 0 }, true)
  jammed = copy exchange.board.plan
  expect not exchange.can_undo() and exchange.undo() is none and exchange.board.plan == jammed
  exchange.repair()
  expect exchange.undo() is not none and exchange.board.plan == start

  change = request_call(edit exchange, 3, 5)
  [only] = flip.flips_in(change.chains, 3) else panic("it takes one flip")
  unused = SwitchId { column: only.column, line: only.line }
  exchange.set_jammed(unused, true)
  expect exchange.undo() is some(Change { flip_count: 0, .. })
  expect exchange.board.plan.pairing == start.pairing and exchange.board.plan.jams().size == 1
}

test "any request separates two changes of traffic, even a refused one, but a jam doesn't" {
  between = each("nothing", "a jam", "no change", "a refusal")
  var exchange = Exchange.new(3), rng = random.new(0)
  set_traffic(edit exchange, 4, edit rng)
  if between == "no change" { _ = exchange.request(copy exchange.board.plan.pairing) }
  if between is "a jam" | "a refusal" { jam_every_switch(edit exchange) }

  if between == "a refusal" { expect request_call(edit exchange, 0, 3) fails }
  set_traffic(edit exchange, 2, edit rng)
  _ = exchange.undo()
  expect exchange.board.plan.pairing.stream_count()
    == if between is "nothing" | "a jam" { 6 } else { 4 }
}

// With every switch jammed, the new stream can't flip one.
test "changes of traffic that end where they began are passed over" {
  var exchange = Exchange.new(3), rng = random.new(0)
  jam_every_switch(edit exchange)
  for streams in [8, 6] { set_traffic(edit exchange, streams, edit rng) }
  expect not exchange.can_undo()

  exchange.repair()
  start = copy exchange.board.plan
  _ = request_call(edit exchange, 0, 3)
  jam_every_switch(edit exchange)
  for streams in [8, 6] { set_traffic(edit exchange, streams, edit rng) }
  exchange.repair()
  expect exchange.undo() is not none and exchange.board.plan == start
}

// The model logs every request since the last undo, and looks back through them.
data Logged { before: Plan, after: Plan, is_traffic: Bool }

fn routes(plan: Plan) -> List<List<Line>> {
  plan.pairing.busy_inputs().map(input => plan.route_of(input))
}

fn without_jams(take plan: Plan) -> Plan {
  for switch in plan.jams() { plan.set_jammed(switch.column, switch.line, false) }
  plan
}

fn start_by_log(log: [Logged]) -> Plan? {
  last = try log.last()
  var first = log.size - 1
  while last.is_traffic and first > 0 and log[first - 1].is_traffic { first -= 1 }
  if without_jams(log[first].before) == without_jams(last.after) {
    return start_by_log(log[..first])
  }

  log[first].before
}

fn is_jammed_off_route(plan: Plan, start: Plan) -> Bool {
  any route in routes(start) {
    any at, column in plan.columns {
      column.is_jammed(route[at]) and column.pass(route[at]) != route[at + 1]
    }
  }
}

test "among any requests, jams and ticks, an undo brings back the routes in the log" (seed: u32) {
  var rng = random.new(seed), log = List<Logged>()
  depth = Depth(rng.between(1, 4))
  var exchange = Exchange.new(depth)
  for _ in 0..20 {
    before = copy exchange.board.plan
    match rng.below(8) {
      0 | 1 => {
        // It's routed as it would be by a plan alone, which knows nothing of Undo.
        wanted = drawn_request(before, edit rng)
        var alone = copy before
        _ = alone.rearrange(wanted) catch _ {}
        _ = exchange.request(wanted) catch _ {}
        expect exchange.board.plan == alone
        log.push(Logged { before, after: alone, is_traffic: false })
      }
      2 | 3 | 4 => {
        set_traffic(edit exchange, rng.between(0, line_count(depth)), edit rng)
        log.push(Logged { before, after: exchange.board.plan, is_traffic: true })
      }
      5 => exchange.set_jammed(drawn_switch(depth, edit rng), rng.chance(0.7))
      6 => exchange.advance(0.7)
      else => if start_by_log(log) is some(start) and not is_jammed_off_route(before, start) {
        expect exchange.can_undo() and exchange.undo() is not none
        expect routes(exchange.board.plan) == routes(start)
        expect exchange.board.plan.jams() == before.jams()
        log.clear()
      } else {
        expect not exchange.can_undo() and exchange.undo() is none
        expect exchange.board.plan == before
      }
    }
  }

  expect exchange.astray == 0
}

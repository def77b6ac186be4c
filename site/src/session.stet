// The page's state, and the things that a person can ask for.
import random
import ./change { Change }
import ./column { Line }
import ./exchange { Exchange }
import ./explanation { Explanation }
import ./operator { Operator }
import ./pairing { Pairing }
import ./patterns { Pattern }
import ./plan { Depth, Plan, SwitchId, line_count }
import ./report
import ./router { all_follow }

// Why a pairing is asked for. An errand is the operator's, and the others are a person's.
type Purpose =
  | call(input: Line, output: Line)
  | pattern(Pattern)
  | click(input: Line)
  | traffic(streams: Size)
  | errand(headline: Text)

pub var exchange = Exchange.new(8)
pub var is_paused = Window.matches_media("(prefers-reduced-motion: reduce)")
pub var has_operator = true

// The latest news. A screen reader is spared the operator's, which never stops coming.
pub var notice: Text = report.new_board(8)
pub var is_operators_notice = false

// The latest request on this board that flipped a switch, other than an undo.
pub var latest: Explanation? = none

var operator = Operator()
var rng = random.new(Random.below(1_000_000_000))

pub live plan = @exchange.board.plan
pub live depth = @exchange.depth()
pub live jams = @plan.jams()
pub live stream_count = @plan.pairing.stream_count()
pub live can_undo = @exchange.can_undo()

// The operator waits while a person has hold of anything on the board, so that what they pressed
// and what they're shown are still true when they let go.
pub fn advance(seconds: F64, is_holding: Bool) {
  if @is_paused { return }
  @exchange.advance(seconds)
  if not @has_operator or is_holding { return }
  errand = @operator.advance(seconds, @plan, edit @rng) else return
  make_request(errand.wanted, :errand(errand.headline))
}

pub fn toggle_pause() { @is_paused = not @is_paused }

pub fn toggle_operator() {
  @has_operator = not @has_operator
  @operator.wake()
}

pub fn rebuild(new_depth: Depth) {
  (@exchange, @latest) = (Exchange.new(new_depth), none)
  announce(report.new_board(new_depth))
}

pub fn weave(pattern: Pattern) {
  claim before Exchange.request(asked, wanted) { wanted.has_inputs_of(asked.board.plan.pairing) }

  make_request(pattern.applied_to(@plan.pairing, @depth, edit @rng), :pattern(pattern))
}

pub fn set_traffic(streams: Size) {
  make_request(patterns.with_streams(@plan.pairing, @depth, streams, edit @rng), :traffic(streams))
}

pub fn connect(input: Line, output: Line) {
  wanted = @plan.pairing.with_connection(input, output) catch _ {
    return announce(report.nothing_to_trade(input, output))
  }

  make_request(wanted, :call(input, output))
}

// Hangs up a busy input, and gives an idle one any free output.
pub fn toggle(input: Line) {
  var suggested = copy @plan.pairing
  if suggested.output_of[input] is none {
    output = @rng.choice(suggested.free_outputs(line_count(@depth)))
      else panic("there are as many free outputs as idle inputs")
    suggested.connect(input, output) catch _ { panic("the output is free") }
  } else {
    suggested.hang_up(input)
  }

  make_request(suggested, :click(input))
}

// It asks for no pairing, and isn't kept to be explained.
pub fn undo() {
  change = @exchange.undo() else return
  @operator.rest()
  announce(report.outcome("Undone", change))
}

pub fn toggle_jam(switch: SwitchId) {
  @exchange.set_jammed(switch, not @jams.has(switch))
  announce(report.jams(@jams.size))
}

pub fn repair() {
  @exchange.repair()
  announce(report.jams(0))
}

// Every request for a pairing comes here, and this is all that follows one. The operator rests
// after a person's, even if it's refused.
fn make_request(wanted: Pairing, purpose: Purpose) {
  is_operators = purpose is :errand(_)
  speaker = if is_operators { "Operator: " } else { "" }
  if not is_operators { @operator.rest() }

  before = copy @exchange.board.plan
  change = ask_exchange(wanted, purpose) catch _ {
    return announce(speaker + report.refusal, is_operators)
  }

  news = report.outcome(speaker + purpose.headline(before, @exchange.board.plan), change)
  keep_to_explain(before, change, news)
  announce(news, is_operators)
}

// A click and the traffic don't mind which outputs new streams get, so no jam can stop them.
fn ask_exchange(wanted: Pairing, purpose: Purpose) -> Change {
  match purpose {
    :click(_) => @exchange.request_inputs(wanted)
    :traffic(_) => @exchange.request_inputs(wanted, is_traffic: true)
    :call(_, _) | :pattern(_) | :errand(_) => @exchange.request(wanted)
  }
}

// How the notice begins, for a request that has been carried out.
fn Purpose.headline(self, before: Plan, after: Plan) -> Text {
  match self {
    :call(input, output) => report.connection(input, output, before)
    :pattern(pattern) => pattern.summary
    :click(input) => match after.pairing.output_of[input] {
      some(output) => report.stream(input, output)
      none => report.hanging_up(input)
    }
    :traffic(streams) => report.traffic(streams, line_count(after.depth))
    :errand(headline) => headline
  }
}

// A request that flipped no switch leaves the earlier one to be explained.
fn keep_to_explain(before: Plan, change: Change, news: Str) {
  proved require all_follow(@exchange.board.plan.columns, before.columns)
    and change.accounts_for(before, @exchange.board.plan)

  if change.flip_count > 0 {
    @latest = Explanation(before, @exchange.board.plan, change.chains, news)
  }
}

fn announce(news: Str, is_operators: Bool = false) {
  (@notice, @is_operators_notice) = (news, is_operators)
}

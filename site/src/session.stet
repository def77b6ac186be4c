// The page's state, and the things that a person can ask for.
import random
import ./change { Change }
import ./column { Line }
import ./exchange { Exchange }
import ./explanation { Explanation }
import ./operator { Operator }
import ./pairing { Pairing }
import ./patterns { Pattern }
import ./plan { Depth, Plan, SwitchId, line_count }
import ./report
import ./router { all_follow }

pub var exchange = Exchange.new(8)
pub var is_paused = Window.matches_media("(prefers-reduced-motion: reduce)")
pub var has_operator = true

// The latest news. A screen reader is spared the operator's, which never stops coming.
pub var notice: Text = report.new_board(8)
pub var is_operators_notice = false

// The latest request on this board that flipped a switch, other than an undo.
pub var latest: Explanation? = none

var operator = Operator()
var rng = random.new(Random.below(1_000_000_000))

pub live plan = @exchange.board.plan
pub live depth = @exchange.depth()
pub live jams = @plan.jams()
pub live stream_count = @plan.pairing.stream_count()
pub live can_undo = @exchange.can_undo()

// The operator waits while a person has hold of anything on the board, so that what they pressed
// and what they're shown are still true when they let go.
pub fn advance(seconds: F64, is_holding: Bool) {
  if @is_paused { return }
  @exchange.advance(seconds)
  if not @has_operator or is_holding { return }
  errand = @operator.advance(seconds, @plan, edit @rng) else return
  @notice = outcome_of(errand.wanted, errand.headline, speaker: "Operator: ")
  @is_operators_notice = true
}

pub fn toggle_pause() { @is_paused = not @is_paused }

pub fn toggle_operator() {
  @has_operator = not @has_operator
  @operator.wake()
}

pub fn rebuild(new_depth: Depth) {
  (@exchange, @latest) = (Exchange.new(new_depth), none)
  announce(report.new_board(new_depth))
}

pub fn weave(pattern: Pattern) {
  claim before Exchange.request(asked, wanted) { wanted.has_inputs_of(asked.board.plan.pairing) }

  request(pattern.applied_to(@plan.pairing, @depth, edit @rng), pattern.summary)
}

pub fn set_traffic(streams: Size) {
  before = copy @exchange.board.plan
  suggested = patterns.with_streams(@plan.pairing, @depth, streams, edit @rng)
  change = request_inputs(suggested, is_traffic: true)
  announce(record(before, change, report.traffic(streams, line_count(@depth))))
}

pub fn connect(input: Line, output: Line) {
  wanted = @plan.pairing.with_connection(input, output) catch _ {
    return announce(report.nothing_to_trade(input, output))
  }

  request(wanted, report.connection(input, output, @plan))
}

// Hangs up a busy input, and gives an idle one any free output.
pub fn toggle(input: Line) {
  var suggested = copy @plan.pairing
  if suggested.output_of[input] is none {
    output = @rng.choice(suggested.free_outputs(line_count(@depth)))
      else panic("there are as many free outputs as idle inputs")
    suggested.connect(input, output) catch _ { panic("the output is free") }
  } else {
    suggested.hang_up(input)
  }

  before = copy @exchange.board.plan
  change = request_inputs(suggested)
  headline = match @plan.pairing.output_of[input] {
    some(output) => report.stream(input, output)
    none => report.hanging_up(input)
  }

  announce(record(before, change, headline))
}

// It isn't kept to be explained.
pub fn undo() {
  change = @exchange.undo() else return
  @operator.rest()
  announce(report.outcome("Undone", change))
}

pub fn toggle_jam(switch: SwitchId) {
  @exchange.set_jammed(switch, not @jams.has(switch))
  announce(report.jams(@jams.size))
}

pub fn repair() {
  @exchange.repair()
  announce(report.jams(0))
}

fn request(wanted: Pairing, headline: Str) {
  @operator.rest()
  announce(outcome_of(wanted, headline))
}

fn request_inputs(suggested: Pairing, is_traffic: Bool = false) -> Change {
  @operator.rest()
  @exchange.request_inputs(suggested, is_traffic) catch _ { panic("no jam can stop it") }
}

// Asks the exchange for a pairing, and says what came of it.
fn outcome_of(wanted: Pairing, headline: Str, speaker: Str = "") -> Text {
  before = copy @exchange.board.plan
  change = @exchange.request(wanted) catch _ { return speaker + report.refusal }
  record(before, change, speaker + headline)
}

// Returns the notice of a request that has just been carried out, and keeps it to be explained.
fn record(before: Plan, change: Change, headline: Str) -> Text {
  proved require all_follow(@exchange.board.plan.columns, before.columns)
    and change.accounts_for(before, @exchange.board.plan)

  news = report.outcome(headline, change)
  if change.flip_count > 0 {
    @latest = Explanation(before, @exchange.board.plan, change.chains, news)
  }

  news
}

fn announce(news: Str) { (@notice, @is_operators_notice) = (news, false) }

// The page's state, and the things that a person can ask for.
import random
import ./column { Line }
import ./exchange { Exchange }
import ./pairing { Pairing }
import ./patterns { Pattern }
import ./plan { Depth, SwitchId, line_count }
import ./report

pub var exchange = Exchange.new(8)
pub var notice = "Drag an input on the left to an output on the right."
var rng = random.new(Random.below(1_000_000_000))

pub live plan = @exchange.board.plan
pub live depth = @exchange.depth()
pub live jams = @plan.jams()
pub live stream_count = @plan.pairing.stream_count()

pub fn advance(seconds: F64) { @exchange.advance(seconds) }

pub fn rebuild(new_depth: Depth) {
  @exchange = Exchange.new(new_depth)
  @notice = report.new_board(new_depth)
}

pub fn weave(pattern: Pattern) {
  request(pattern.pairing(@depth, @stream_count, edit @rng), "{pattern.summary}.")
}

pub fn set_traffic(streams: Size) {
  wanted = patterns.with_streams(@plan.pairing, @depth, streams, edit @rng)
  request(wanted, report.traffic(streams, line_count(@depth)))
}

pub fn connect(input: Line, output: Line) {
  request(@plan.pairing.with_connection(input, output), "{report.connection(input, output, @plan)}.")
}

// Hangs up a busy input, and gives an idle one any free output.
pub fn toggle(input: Line) {
  if @plan.pairing.output_of[input] is none {
    connect(input, @rng.choice(@plan.pairing.free_outputs(line_count(@depth))) else return)
    return
  }

  var wanted = copy @plan.pairing
  wanted.hang_up(input)
  request(wanted, "{report.hanging_up(input)}.")
}

pub fn toggle_jam(switch: SwitchId) {
  @exchange.set_jammed(switch, not @jams.has(switch))
  @notice = report.jams(@jams.size)
}

pub fn repair() {
  for switch in copy @jams { @exchange.set_jammed(switch, false) }
  @notice = report.jams(0)
}

fn request(wanted: Pairing, headline: Str) {
  change = @exchange.request(wanted) catch _ {
    @notice = report.refusal
    return
  }

  @notice = "{headline} {report.cost(change)}"
}

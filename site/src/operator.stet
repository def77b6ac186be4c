// The operator, who keeps the board busy while nobody else is using it. It never changes the number
// of streams.
import random { Rng }
import ./column { Line }
import ./pairing { Pairing }
import ./patterns { Pattern }
import ./plan { Plan, line_count }
import ./report

const first_wait = 0.5
const seconds_between_moves = 3.6

// How long it leaves the board alone after a person has asked for something.
const rest_seconds = 30.0

type Errand = move_one | move_band | new_caller | reweave

const round: [Errand; _] = [
  :move_band, :move_one, :new_caller, :move_band, :move_one, :move_band, :new_caller, :reweave,
]

// The tartan comes up most often, since it's different each time.
const weaves: [Pattern; _] = [
  :fold, :tartan, :mirror, :tartan, :riffle, :tartan, :scatter, :straight, :tartan,
]

pub type Operator { seconds_left: F64 = first_wait, moves_made: Size = 0 }

pub data Request { wanted: Pairing, headline: Text }

// This input's stream ends, and the headline says so first. No other input loses one.
spec fn Request.hangs_up_only(self, leaving: Line, earlier: Pairing) -> Bool {
  @headline.starts_with("Input {Int(leaving) + 1} hangs up") and every input: Line {
    is_hung_up = earlier.output_of[input] is not none and @wanted.output_of[input] is none
    is_hung_up == (input == leaving)
  }
}

pub fn Operator.new() -> Operator { Operator {} }

pub fn Operator.rest(edit self) { @seconds_left = rest_seconds }

pub fn Operator.wake(edit self) { @seconds_left = first_wait }

// Lets some time pass, and returns a request if one is due.
pub fn Operator.advance(edit self, seconds: F64, plan: Plan, edit rng: Rng) -> Request? {
  @seconds_left -= seconds
  if @seconds_left > 0.0 { return none }
  @seconds_left = seconds_between_moves
  (errand, pattern) =
    (round[@moves_made % round.size], weaves[@moves_made / round.size % weaves.size])
  @moves_made += 1

  caller = try rng.choice(plan.pairing.busy_inputs())
  request_for(errand, caller, pattern, plan, edit rng) catch _ { panic("the caller is busy") }
}

fn request_for(
  errand: Errand,
  caller: Line,
  pattern: Pattern,
  plan: Plan,
  edit rng: Rng,
) -> Request {
  proved require plan.pairing.output_of[caller] is not none
  claim succeeds

  // The same inputs stay busy, unless the caller hangs up.
  claim if succeeds and errand != :new_caller { result.wanted.has_inputs_of(plan.pairing) }
  claim if succeeds {
    result.wanted.has_inputs_of(plan.pairing) or result.hangs_up_only(caller, plan.pairing)
  }

  match errand {
    :move_one => move_one(caller, plan, edit rng)
    :move_band => move_band(caller, plan, edit rng)
    :new_caller => replace_caller(caller, plan, edit rng) else move_one(caller, plan, edit rng)
    :reweave => Request {
      wanted: pattern.applied_to(plan.pairing, plan.depth, edit rng),
      headline: pattern.summary,
    }
  }
}

fn move_one(input: Line, plan: Plan, edit rng: Rng) -> Request {
  output = Line(rng.below(line_count(plan.depth)))
  Request {
    wanted: plan.pairing.with_connection(input, output),
    headline: report.connection(input, output, plan),
  }
}

// The streams of a band of neighboring inputs go to a band of outputs, which shifts a stripe of the
// plaid.
fn move_band(member: Line, plan: Plan, edit rng: Rng) -> Request {
  lines = line_count(plan.depth)
  width = max(lines / 32, 2)
  (first_input, first_output) = (Int(member) / width * width, rng.below(lines / width) * width)
  var wanted = plan.pairing
  for offset in 0..width {
    input = Line(first_input + offset)
    if wanted.output_of[input] is not none { wanted.connect(input, Line(first_output + offset)) }
  }

  Request { wanted, headline: report.band(Line(first_input), Line(first_output), width, plan) }
}

// One input hangs up, and an idle one calls a free output. It's none if the board is full.
fn replace_caller(leaving: Line, plan: Plan, edit rng: Rng) -> Request? {
  input = try rng.choice(plan.pairing.idle_inputs(line_count(plan.depth)))
  output = try rng.choice(plan.pairing.free_outputs(line_count(plan.depth)))
  var wanted = plan.pairing.with_connection(input, output)
  wanted.hang_up(leaving)
  Request { wanted, headline: "{report.hanging_up(leaving)}. {report.stream(input, output)}" }
}

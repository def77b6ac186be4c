// The sentences that the page says about what happens.
import ./board { Board }
import ./change { Change }
import ./column { Column, Line, first_lines }
import ./drag { Drag }
import ./explanation { Explanation }
import ./plan { Depth, Plan, SwitchId, column_count, line_count }
import ./step { Step }
import ./target { Target }

pub const refusal = "No way was found around the jammed switches, so nothing has changed."

pub fn new_board(depth: Depth) -> Text {
  (lines, columns) = (line_count(depth), column_count(depth))
  "A new board, with {lines} lines and {(columns * lines / 2).with_commas()} switches in {columns} columns."
}

pub fn traffic(streams: Int, lines: Int) -> Text { "Streams on {streams} of the {lines} lines" }

pub fn outcome(headline: Str, change: Change) -> Text {
  claim terminates
  claim never panics

  "{headline}. {cost(change)}"
}

fn cost(change: Change) -> Text {
  if change.flip_count == 0 { return "No switch has to move." }
  flips = change.flip_count.with_noun("switch flips", "switches flip")
  if change.disturbed.is_empty() { return "{flips}." }
  "{flips}, and {change.disturbed.size.with_noun("other stream makes", "other streams make")} way."
}

// People count lines from 1.
pub fn number(line: Line) -> Int { Int(line) + 1 }

pub fn stream(input: Line, output: Line) -> Text {
  "Input {number(input)} → output {number(output)}"
}

// `plan` is from before the connection is made.
pub fn connection(input: Line, output: Line, plan: Plan) -> Text {
  match plan.pairing.input_of[output] {
    some(other) if other != input => "{stream(input, output)}, trading with input {number(other)}"
    else => stream(input, output)
  }
}

// Why a connection would be refused, if it would leave another input with no output.
pub fn objection(input: Line, output: Line, plan: Plan) -> Text? {
  if plan.pairing.can_connect(input, output) { none } else { nothing_to_trade(input, output) }
}

pub fn nothing_to_trade(input: Line, output: Line) -> Text {
  "Output {number(output)} is busy, and input {number(input)} has no output to trade for it."
}

// Only the band's busy inputs are sent. `plan` is from before they are.
pub fn band(first_input: Line, first_output: Line, width: Size, plan: Plan) -> Text {
  busy =
    first_lines(width).filter(offset => plan.pairing.output_of[first_input + offset] is not none)
  if busy is [offset] {
    return connection(first_input + offset, first_output + offset, plan)
  }

  (input, output) = (number(first_input), number(first_output))
  ends = "{input}–{input + width - 1} → outputs {output}–{output + width - 1}"
  if busy.size == width { "Inputs {ends}" } else { "{busy.size} of inputs {ends}" }
}

fn idle(input: Line) -> Text { "Input {number(input)} is idle" }

pub fn hanging_up(input: Line) -> Text { "Input {number(input)} hangs up" }

pub fn dragging(drag: Drag, plan: Plan) -> Text {
  aim = drag.aim else return "Drag input {number(drag.input)} to an output"
  outlook = aim.trial.map(trial => cost(trial.change)) else "The jammed switches are in the way."
  "{connection(drag.input, aim.output, plan)}\n{outlook}"
}

// The picture lags behind the plan, so where the two differ, this tells of both.
pub fn describe(target: Target, board: Board) -> Text {
  match target {
    :input(input) | :stream(input) => describe_input(input, board)
    :output(output) => describe_output(output, board)
    :switch(switch) => describe_switch(switch, board)
  }
}

fn describe_input(input: Line, board: Board) -> Text {
  planned = board.plan.pairing.output_of[input]
  now = planned.map(output => stream(input, output)) else idle(input)
  var earlier = List<Text>()
  for slot in reverse board.slots {
    bead = slot.rank.bead_from(input) else continue
    output = "output {number(bead.sent_to)}"
    if bead.sent_to != planned and not earlier.has(output) { earlier.push(output) }
  }

  if earlier.is_empty() { return now }
  "{now}\nEarlier beads are still bound for {earlier.join(" and ")}"
}

fn describe_output(output: Line, board: Board) -> Text {
  planned = board.plan.pairing.input_of[output]
  now = planned.map(input => stream(input, output)) else "Output {number(output)} is free"
  arriving = board.slots[board.slots.size - 1].rank.beads
  late = arriving.first_where(bead => bead.line == output and bead.input != planned) else return now
  "{now}\nBeads from input {number(late.input)} are still arriving"
}

fn describe_switch(switch: SwitchId, board: Board) -> Text {
  planned = board.plan.columns[switch.column]
  (now, due) = (setting(board.columns[switch.column], switch.line), setting(planned, switch.line))
  match (planned.is_jammed(switch.line), now == due) {
    (false, true) => "A {now} switch. Click to jam it"
    (false, false) => "A {now} switch, due to be {due}. Click to jam it"
    (true, true) => "Jammed {now}. Click to free it"
    (true, false) => "A {now} switch, due to be jammed {due}. Click to free it"
  }
}

fn setting(column: Column, line: Line) -> Str {
  if column.is_crossed(line) { "crossed" } else { "straight" }
}

pub fn jams(count: Int) -> Text {
  if count == 0 {
    return "Every switch is free, so any pairing will be accepted."
  }

  "{count.with_noun("switch is", "switches are")} jammed, so some requests may be refused."
}

pub fn step_words(explanation: Explanation, count: Size) -> Text {
  now = explanation.step(count)
  flip = now.flip() else return explanation.notice
  streams = now.streams()
  input = streams.first() else panic("a switch is flipped for a stream's sake")
  reason = match flip.cause {
    :conflict => {
      (taken, feeding) = explanation.step(count - 1).halves(input, flip.level(now.depth))
      "Input {number(input)} went into the {taken.name} half, but output {number(now.output_of(input))} was fed from the {feeding.name}."
    }
    :middle => "That joins input {number(input)} to output {number(now.output_of(input))}."
    :second_try => "A jam blocked input {number(input)}, so it tries the other half."
    :clear_path => "It's on a clear path for input {number(input)}."
  }

  place = "column {flip.column + 1}, switch {flip.row(now.depth) + 1}"
  outcome = "{place} is now {setting(now.columns[flip.column], flip.line)}"
  also = streams.get(1).map(other => " Input {number(other)} moves too.") else ""
  "Flip {count} of {explanation.flips.size}: {outcome}. {reason}{also}"
}

// `pointed` is the input that the pointer or the keyboard's cursor is on.
pub fn step_hint(step: Step, pointed: Line?) -> Text {
  input = pointed else return "Click an input to go to its next flip."
  step.pairing.output_of[input].map(output => stream(input, output)) else idle(input)
}

pub fn no_flip_moves(input: Line) -> Text { "No flip moves input {number(input)}." }

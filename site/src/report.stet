// The sentences that the page says about what happens.
import ./change { Change }
import ./column { Column, Line }
import ./drag { Drag }
import ./plan { Depth, Plan, column_count, line_count }
import ./target { Target }

pub const refusal = "No way was found around the jammed switches, so nothing has changed."

pub fn new_board(depth: Depth) -> Text {
  (lines, columns) = (line_count(depth), column_count(depth))
  "A new board, with {lines} lines and {(columns * lines / 2).with_commas()} switches in {columns} columns."
}

pub fn traffic(streams: Int, lines: Int) -> Text { "Streams on {streams} of the {lines} lines" }

pub fn cost(change: Change) -> Text {
  if change.flip_count == 0 { return "No switch has to move." }
  flips = change.flip_count.with_noun("switch flips", "switches flip")
  if change.disturbed.is_empty() { return "{flips}." }
  "{flips}, and {change.disturbed.size.with_noun("other stream makes", "other streams make")} way."
}

// People count lines from 1.
pub fn number(line: Line) -> Int { Int(line) + 1 }

pub fn stream(input: Line, output: Line) -> Text {
  "Input {number(input)} → output {number(output)}"
}

// `plan` is from before the connection is made.
pub fn connection(input: Line, output: Line, plan: Plan) -> Text {
  match plan.pairing.input_of[output] {
    some(other) if other != input => "{stream(input, output)}, trading with input {number(other)}"
    else => stream(input, output)
  }
}

// Why a connection would be refused, if it would leave another input with no output.
pub fn objection(input: Line, output: Line, plan: Plan) -> Text? {
  if plan.pairing.can_connect(input, output) { none } else { nothing_to_trade(input, output) }
}

pub fn nothing_to_trade(input: Line, output: Line) -> Text {
  "Output {number(output)} is busy, and input {number(input)} has no output to trade for it."
}

pub fn band(first_input: Line, first_output: Line, width: Int) -> Text {
  (input, output) = (number(first_input), number(first_output))
  "Inputs {input}–{input + width - 1} → outputs {output}–{output + width - 1}"
}

pub fn hanging_up(input: Line) -> Text { "Input {number(input)} hangs up" }

pub fn dragging(drag: Drag, plan: Plan) -> Text {
  aim = drag.aim else return "Drag input {number(drag.input)} to an output"
  outlook = aim.trial.map(trial => cost(trial.change)) else "The jammed switches are in the way."
  "{connection(drag.input, aim.output, plan)}\n{outlook}"
}

pub fn describe(target: Target, plan: Plan) -> Text {
  match target {
    :input(input) | :stream(input) =>
      stream(input, plan.pairing.output_of[input] else return "Input {number(input)} is idle")
    :output(output) =>
      stream(plan.pairing.input_of[output] else return "Output {number(output)} is free", output)
    :switch(switch) => describe_switch(plan.columns[switch.column], switch.line)
  }
}

fn describe_switch(column: Column, line: Line) -> Text {
  setting = if column.is_crossed(line) { "crossed" } else { "straight" }
  if column.is_jammed(line) {
    "Jammed {setting}. Click to free it"
  } else {
    "A {setting} switch. Click to jam it"
  }
}

pub fn jams(count: Int) -> Text {
  if count == 0 {
    return "Every switch is free, so any pairing will be accepted."
  }

  "{count.with_noun("switch is", "switches are")} jammed, so some requests may be refused."
}

// Which input is connected to which output.
import ./column { Column, Line, first_lines, max_lines }

pub type Pairing {
  pub readonly output_of: [Line?; max_lines] = [none; max_lines],
  pub readonly input_of: [Line?; max_lines] = [none; max_lines],
}
  // The two directions agree, so no two inputs have the same output.
  claim every input: Line {
    if @output_of[input] is some(output) { @input_of[output] == input }
  }
  claim every output: Line {
    if @input_of[output] is some(input) { @output_of[input] == output }
  }

pub fn Pairing.new() -> Pairing { Pairing {} }

pub fn Pairing.stream_count(self) -> Size { @output_of.count(output => output is not none) }

pub fn Pairing.busy_inputs(self) -> List<Line> {
  first_lines(max_lines).filter(line => @output_of[line] is not none)
}

// The inputs that have no stream, among the first so many.
pub fn Pairing.idle_inputs(self, lines: Size) -> List<Line> {
  first_lines(lines).filter(line => @output_of[line] is none)
}

// The outputs that no stream has, among the first so many.
pub fn Pairing.free_outputs(self, lines: Size) -> List<Line> {
  first_lines(lines).filter(line => @input_of[line] is none)
}

// An idle input asked for a busy output.
pub data NothingToTrade {}

pub fn Pairing.can_connect(self, input: Line, output: Line) -> Bool {
  @output_of[input] is not none or @input_of[output] is none
}

// Every input that had a stream still has one.
pub spec fn Pairing.cuts_nobody_off(self, earlier: Pairing) -> Bool {
  every input: Line {
    earlier.output_of[input] is none or @output_of[input] is not none
  }
}

// The same inputs are busy in both.
pub spec fn Pairing.has_inputs_of(self, other: Pairing) -> Bool {
  every input: Line {
    (@output_of[input] is none) == (other.output_of[input] is none)
  }
}

// This input's stream has the output that it had.
pub spec fn Pairing.is_bystander(self, earlier: Pairing, input: Line) -> Bool {
  @output_of[input] is not none and @output_of[input] == earlier.output_of[input]
}

// This input has a new stream, or a new output.
pub spec fn Pairing.is_newcomer(self, earlier: Pairing, input: Line) -> Bool {
  @output_of[input] is not none and @output_of[input] != earlier.output_of[input]
}

// There are no three newcomers. A call makes one, and a trade two.
pub spec fn Pairing.is_one_call_from(self, earlier: Pairing) -> Bool {
  every a: Line {
    every b: Line {
      every c: Line {
        not (a < b < c
          and @is_newcomer(earlier, a)
          and @is_newcomer(earlier, b)
          and @is_newcomer(earlier, c))
      }
    }
  }
}

// Gives an input this output. If another input has it, the two trade.
pub fn Pairing.connect(edit self, input: Line, output: Line) {
  claim fails == ((old @output_of)[input] is none and (old @input_of)[output] is not none)
  claim if fails { identical(self, old self) } else { @output_of[input] == output }
  claim if succeeds {
    every other: Line {
      had = (old @output_of)[other]
      other == input
        or @output_of[other] == if had == output { (old @output_of)[input] } else { had }
    }
  }

  // Nobody is cut off by another's call.
  claim @cuts_nobody_off(old self)

  if not @can_connect(input, output) { fail NothingToTrade {} }
  (given_up, displaced) = (copy @output_of[input], copy @input_of[output])
  if given_up is some(line) { @input_of[line] = displaced }
  if displaced is some(line) { @output_of[line] = given_up }
  @output_of[input] = output
  @input_of[output] = input
}

pub fn Pairing.with_connection(take self, input: Line, output: Line) -> Pairing {
  claim succeeds == (old self).can_connect(input, output)
  claim if succeeds {
    result.output_of[input] == output
      and result.cuts_nobody_off(old self)
      and result.is_one_call_from(old self)
  }

  @connect(input, output)
  self
}

pub fn Pairing.hang_up(edit self, input: Line) {
  claim @output_of[input] is none
  claim every other: Line {
    other == input or @output_of[other] == (old @output_of)[other]
  }

  output = @output_of[input] else return
  @input_of[output] = none
  @output_of[input] = none
}

// The same streams, as they're seen from between two columns.
pub fn Pairing.between(self, left: Column, right: Column) -> Pairing {
  claim every line: Line {
    result.output_of[line] == @output_of[left.pass(line)].map(output => right.pass(output))
  }

  Pairing {
    output_of: seen_through(@output_of, left, right),
    input_of: seen_through(@input_of, right, left),
  }
}

fn seen_through(ends: [Line?; max_lines], near: Column, far: Column) -> [Line?; max_lines] {
  claim every line: Line {
    result[line] == ends[near.pass(line)].map(end => far.pass(end))
  }

  var seen: [Line?; max_lines] = [none; max_lines]
  for line in 0..max_lines {
    seen[line] = ends[near.pass(Line(line))].map(end => far.pass(end))
  }

  seen
}

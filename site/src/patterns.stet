// Ways to pair up the whole board at once.
import random { Rng }
import ./column { Line, first_lines, max_lines }
import ./pairing { Pairing }
import ./plan { Depth, line_count }

pub table Pattern | label: Str | summary: Str {
  tartan          | "Tartan"   | "The bands of color are dealt out in a new order"
  straight        | "Straight" | "Each busy input goes to the output that's level with it"
  mirror          | "Mirror"   | "The top goes to the bottom, and the bottom to the top"
  riffle          | "Riffle"   | "The two halves are interleaved, as cards are"
  fold            | "Fold"     | "The lower half turns over, and the two are interleaved in bundles"
  scatter         | "Scatter"  | "Every busy input gets an output at random"
}

// The same inputs are busy, and each is paired as the pattern says.
pub fn Pattern.applied_to(self, earlier: Pairing, depth: Depth, edit rng: Rng) -> Pairing {
  // No pattern hangs up a stream or starts one.
  claim result.has_inputs_of(earlier)

  outputs = @outputs(line_count(depth), edit rng)
  var pairing = Pairing()
  for index in 0..max_lines {
    invariant every input: Line {
      is_done = input < index and earlier.output_of[input] is not none
      (pairing.output_of[input] is not none) == is_done
    }

    input = Line(index)
    if earlier.output_of[input] is none { continue }
    pairing.connect(input, Line(outputs[input])) catch _ { panic("a pattern has each output once") }
  }

  pairing
}

fn Pattern.outputs(self, lines: Size, edit rng: Rng) -> List<Int> {
  (half, bundle) = (lines / 2, max(lines / 32, 1))
  match self {
    :tartan => dealt(lines, max(lines / 16, 2), edit rng)
    :straight => List.filled_by(lines, line => line)
    :mirror => List.filled_by(lines, line => lines - 1 - line)
    :riffle => List.filled_by(lines, line => interleaved(line % half, line / half, 1))
    :fold =>
      List.filled_by(lines, line => interleaved(min(line, lines - 1 - line), line / half, bundle))
    :scatter => dealt(lines, 1, edit rng)
  }
}

// Where a line of the first or second half goes, if the halves take turns to lay down a bundle.
fn interleaved(place: Int, half: Int, bundle: Int) -> Int {
  (place / bundle * 2 + half) * bundle + place % bundle
}

// The lines stay together in bands, and the bands are shuffled.
fn dealt(lines: Size, band: Int, edit rng: Rng) -> List<Int> {
  var order = List.filled_by(lines / band, at => Int(at))
  rng.shuffle(edit order)
  List.filled_by(lines, line => order[line / band] * band + line % band)
}

// The order in which inputs are given streams. The last come in small groups, so that idle inputs
// make dark stripes in the plaid.
fn inputs_by_priority(depth: Depth) -> List<Line> {
  repeat = max(line_count(depth) / 8, 4)
  first_lines(line_count(depth)).sorted_by(line => Int(line) % repeat)
}

// This many streams go straight across, with dark stripes between them.
pub fn striped(depth: Depth, streams: Size) -> Pairing {
  var pairing = Pairing()
  for input in inputs_by_priority(depth)[..streams] {
    pairing.connect(input, input) catch _ { panic("the output is free") }
  }

  pairing
}

// Adds or hangs up streams until there are this many, and leaves the rest as they are.
pub fn with_streams(take pairing: Pairing, depth: Depth, streams: Size, edit rng: Rng) -> Pairing {
  inputs = inputs_by_priority(depth)
  var free = pairing.free_outputs(line_count(depth))
  rng.shuffle(edit free)
  for input in inputs {
    if pairing.stream_count() >= streams or pairing.output_of[input] is not none { continue }
    output = free.pop() else panic("there are as many free outputs as idle inputs")
    pairing.connect(input, output) catch _ { panic("the output is free") }
  }

  for input in reverse inputs {
    if pairing.stream_count() > streams { pairing.hang_up(input) }
  }

  pairing
}

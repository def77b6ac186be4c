import random

fn straight_layer(streams: [(Line, Line)]) -> Layer {
  var pairing = Pairing()
  for (input, output) in streams { pairing.connect(input, output) }
  Layer { left: Column.new(0), right: Column.new(0), pairing }
}

fn left(line: Line) -> End { End { is_right: false, line } }
fn right(line: Line) -> End { End { is_right: true, line } }

// Only 2 → 1 is in conflict. From its left end the chain runs through 3 → 3 and 4 → 2, and from its
// right end through 0 → 0.
const tangle: List<(Line, Line)> = [(0, 0), (2, 1), (3, 3), (4, 2)]

test "a conflict is mended by the shorter chain" {
  var layer = straight_layer(tangle)
  expect layer.mend() == [Chain(0, [right(1), left(0)])]
}

test "the longer chain is taken if the shorter one has a jam" {
  var layer = straight_layer(tangle)
  layer.left.set_jammed(1, true)
  expect layer.mend() == [Chain(0, [left(2), right(3), left(4)])]
}

test "a stream is blocked if both chains have jams" {
  var layer = straight_layer(tangle)
  layer.left.set_jammed(1, true)
  layer.left.set_jammed(5, true)
  expect layer.mend() fails Blocked { line: 2 }
}

test "nothing is flipped if nothing is in conflict" {
  var layer = straight_layer([(0, 2), (1, 5)])
  expect layer.mend().is_empty()
}

// How many flips it takes from this end, on a straight layer with no other conflict: one for each
// switch, until a switch's other line has no stream.
fn chain_length(pairing: Pairing, start: End) -> Int {
  ends = if start.is_right { pairing.input_of } else { pairing.output_of }
  line = ends[start.line ^ 1] else return 1
  1 + chain_length(pairing, End { is_right: not start.is_right, line })
}

test "any one conflict is mended by the shorter of its two chains" (seed: u32) {
  var rng = random.new(seed), layer = straight_layer([(0, 1)])
  for input in 1..16 {
    same_half = layer.pairing.free_outputs(16).filter(output => output % 2 == input % 2)
    if rng.chance(0.85) {
      layer.pairing.connect(Line(input), rng.choice(same_half) else continue)
    }
  }

  shorter = min(chain_length(layer.pairing, left(0)), chain_length(layer.pairing, right(1)))
  expect layer.mend().map(chain => chain.flipped.size) == [shorter]
}

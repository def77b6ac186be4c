fn straight_layer(streams: [(Line, Line)]) -> Layer {
  var pairing = Pairing()
  for (input, output) in streams { pairing.connect(input, output) }
  Layer { left: Column.new(0), right: Column.new(0), pairing }
}

fn left(line: Line) -> End { End { is_right: false, line } }
fn right(line: Line) -> End { End { is_right: true, line } }

// Only 2 → 1 is in conflict. From its left end the chain runs through 3 → 3 and 4 → 2, and from its
// right end through 0 → 0.
const tangle: List<(Line, Line)> = [(0, 0), (2, 1), (3, 3), (4, 2)]

test "a conflict is mended by the shorter chain" {
  var layer = straight_layer(tangle)
  expect layer.mend() == [Chain { level: 0, flipped: [right(1), left(0)] }]
}

test "the longer chain is taken if the shorter one has a jam" {
  var layer = straight_layer(tangle)
  layer.left.set_jammed(1, true)
  expect layer.mend() == [Chain { level: 0, flipped: [left(2), right(3), left(4)] }]
}

test "a stream is blocked if both chains have jams" {
  var layer = straight_layer(tangle)
  layer.left.set_jammed(1, true)
  layer.left.set_jammed(5, true)
  expect layer.mend() fails Blocked { line: 2 }
}

test "nothing is flipped if nothing is in conflict" {
  var layer = straight_layer([(0, 2), (1, 5)])
  expect layer.mend().is_empty()
}

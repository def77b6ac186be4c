test "taking a busy output trades the two inputs' outputs" {
  var pairing = Pairing()
  pairing.connect(1, 5)
  pairing.connect(2, 6)
  pairing.connect(1, 6)
  expect pairing.output_of[1] == 6 and pairing.output_of[2] == 5
  expect pairing.input_of[6] == 1 and pairing.input_of[5] == 2
  expect pairing.stream_count() == 2
}

test "moving or hanging up frees the old output" {
  var pairing = Pairing()
  pairing.connect(1, 5)
  pairing.connect(1, 7)
  expect pairing.input_of[5] is none

  pairing.hang_up(1)
  expect pairing == Pairing()
}

test "an idle input can't take a busy output" {
  var pairing = Pairing().with_connection(1, 5)
  expect pairing.connect(2, 5) fails NothingToTrade {}
  expect pairing == Pairing().with_connection(1, 5)
}

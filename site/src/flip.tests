import ./exchange { Exchange }
import ./requests { middle_jam, request_call }

fn causes_of_call(edit exchange: Exchange, input: Line, output: Line) -> List<(Size, Cause)> {
  change = request_call(edit exchange, input, output)
  flips_in(change.chains, exchange.depth()).map(flip => (flip.column, flip.cause))
}

test "a chain of conflicts is followed by a flip in the middle" {
  var exchange = Exchange.new(3)
  expect causes_of_call(edit exchange, 0, 3) == [(0, :conflict), (4, :conflict), (2, :middle)]
}

test "the flips of a clear path are known as such" {
  var exchange = Exchange.new(3)
  expect causes_of_call(edit exchange, 1, 4)
    == [(0, :clear_path), (3, :clear_path), (4, :clear_path)]
}

test "a jam in the middle leads to a second try" {
  var exchange = Exchange.new(3)
  exchange.set_jammed(middle_jam, true)
  expect causes_of_call(edit exchange, 1, 5) == [(1, :conflict), (1, :second_try), (3, :conflict)]
}

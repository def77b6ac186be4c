test "a switch is noted as thrown at the tick when a change reaches it" {
  var exchange = Exchange.new(3)

  // Inputs 0 and 1 trade by a flip of the first column's top switch, which is in slot 4.
  change = exchange.request(exchange.board.plan.pairing.with_connection(0, 7))
  expect change.flip_count == 1
  for _ in 0..4 { exchange.tick() }
  expect exchange.ticks_since_throw(0, 0) > 100

  exchange.tick()
  expect exchange.ticks_since_throw(0, 0) == 0 and exchange.ticks_since_throw(0, 2) > 100
}

import ./pairing { Pairing }

// On a straight board of four lines, 0 → 0 crosses the upper middle switch and 3 → 3 the lower.
// Then 1 → 2 can only leave by the lower and only arrive by the upper, so one of them has to make
// way.
test "a change tells the stream that was asked for from the one that made way" {
  var plan = Plan.new(2), pairing = Pairing()
  pairing.connect(0, 0)
  pairing.connect(3, 3)
  _ = plan.rearrange(pairing)
  before = copy plan

  pairing.connect(1, 2)
  chains = plan.rearrange(pairing)
  change = Change.between(before, plan, chains)
  expect change.redirected == [1] and change.disturbed == [0]
  expect change.flip_count == 3
}

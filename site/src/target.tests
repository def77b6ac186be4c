import shading { vec2 }
import ./pairing { Pairing }

test "the pointer finds jacks, switches and streams" {
  var plan = Plan.new(3), pairing = Pairing()
  pairing.connect(1, 1)
  _ = plan.rearrange(pairing)
  layout = Layout.new(3, vec2(1000, 824))
  expect at(vec2(2, 290), plan, layout, 6) == :input(2)
  expect at(layout.point(6, 7), plan, layout, 6) == :output(7)
  expect at(layout.point(2, 7), plan, layout, 6) == :switch(SwitchId { column: 1, line: 5 })

  (from, to) = layout.wire(1, 1)
  expect at(from.mix(to, 0.3) + vec2(0, 4), plan, layout, 6) == :stream(1)
  expect at(from.mix(to, 0.3) + vec2(0, 40), plan, layout, 6) is none
  expect at(vec2(2, -50), plan, layout, 6) is none
}

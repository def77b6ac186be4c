import shading { vec2 }
import ./pairing { Pairing }

test "an idle input aims at the nearest free output, and a busy one at any" {
  var plan = Plan.new(3), pairing = Pairing()
  for line in 0..5 { pairing.connect(Line(line), Line(line + 1)) }
  _ = plan.rearrange(pairing)
  layout = Layout.new(3, vec2(1000, 824))

  var idle = Drag { input: 7, at: Vec2.zero() }, busy = Drag { input: 0, at: Vec2.zero() }
  idle.move_to(layout.point(6, 4), plan, layout)
  busy.move_to(layout.point(6, 4), plan, layout)
  expect idle.aim?.output == 6 and busy.aim?.output == 4
  expect busy.aim?.trial?.change.redirected == [0, 3]

  busy.move_to(layout.point(3, 4), plan, layout)
  expect busy.aim is none
}

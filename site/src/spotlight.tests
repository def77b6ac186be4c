import shading { Vec2 }
import ./requests { explain_mirror }

const phone = vec2(320, 400)

fn Mark.holds(self, point: Vec2) -> Bool { point.max(@from).min(@to) == point }

// At the greatest zoom, the halves have their true sizes.
test "each conflict's stream runs through the one shaded half, and before the flip through both" {
  (explanation, layout) = (explain_mirror(5), Layout.new(5, phone))
  for count in 1..=explanation.flips.size {
    (was, now) = (explanation.step(count - 1), explanation.step(count))
    shades = under_board(now, layout, 10)
    if explanation.flips[count - 1].cause == :middle {
      expect shades.is_empty()
      continue
    }

    input = now.streams()[0]
    expect shades.map(half => ends_within(half, was, input, layout)) == [1, 1]
    expect shades.map(half => ends_within(half, now, input, layout)).sorted() == [0, 2]
  }
}

// How many of a stream's two parts come to the middle column inside this half.
fn ends_within(half: Mark, step: Step, input: Line, layout: Layout) -> Int {
  step.route_of(input)[step.depth - 1..step.depth + 1]
    .count(line => half.holds(layout.point(layout.depth, line)))
}

test "on 256 lines on a phone, the ring, the halves and every loose end are still large enough" {
  (explanation, layout) = (explain_mirror(8), Layout.new(8, phone))
  step = explanation.step(each(1, 300, 640))
  expect ring(step, layout, 1) is [mark] and mark.margin >= 10
  expect under_board(step, layout, 1).count(half => half.to.y - half.from.y >= 10) == 2

  arms = loose_ends(step, layout, 1)
  expect arms.size == 4 * step.broken().size and arms.all(arm => arm.to.x - arm.from.x > 2.9)
}

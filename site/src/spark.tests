import random
import shading { Vec2, round, vec2 }
import ./chain { End }
import ./column { Line }
import ./exchange { Exchange }
import ./plan { column_count, line_count }
import ./requests { drawn_switch, request_call }

test "the spark rings each switch of a chain in turn, and then fades" {
  layout = Layout.new(3, vec2(1000, 824))
  ends = [End { is_right: true, line: 5 }, End { is_right: false, line: 2 }]
  var spark = Spark.new([Chain(1, ends)], 3)
  (first, second) = (layout.switch_center(4, 5), layout.switch_center(2, 2))
  expect ringed(spark, layout) == [first.map(round)]

  spark.advance(1)
  expect ringed(spark, layout) == [first.map(round)]
  expect spark.marks(layout).any(mark => mark.from == first and mark.to == first.mix(second, 0.5))

  spark.advance(1.5)
  expect ringed(spark, layout) == [first.map(round), second.map(round)] and not spark.is_over()

  spark.advance(14)
  expect spark.is_over()
}

fn ringed(spark: Spark, layout: Layout) -> List<Vec2> {
  spark.marks(layout)
    .filter(mark => mark.shape is :outline)
    .map(mark => mark.from.mix(mark.to, 0.5).map(round))
}

// The jams make the router go back on some of its flips, which the spark has to show too.
test "flipping each switch that the spark lands on gives the new plan" (seed: u32) {
  var rng = random.new(seed)
  depth = Depth(rng.between(2, 5))
  lines = line_count(depth)
  var exchange = Exchange.new(depth)
  for _ in 0..rng.below(4) { exchange.set_jammed(drawn_switch(depth, edit rng), true) }

  for _ in 0..4 {
    var columns = copy exchange.board.plan.columns
    input =
      rng.choice(exchange.board.plan.pairing.busy_inputs()) else panic("a new exchange has streams")
    _ = request_call(edit exchange, input, Line(rng.below(lines))) catch _ { continue }

    flips = exchange.sparks.last()?.flips else panic("a request starts a spark")
    for at, flip in flips {
      columns[flip.column].flip(flip.line)
      if flip.continues_chain {
        expect flip.column + flips[at - 1].column == column_count(depth) - 1
      }
    }

    expect columns == exchange.board.plan.columns
  }
}

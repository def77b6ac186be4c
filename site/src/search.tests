import shading { Vec2, round, vec2 }
import ./layer { End }

test "the spark rings each switch of a chain in turn, and then fades" {
  layout = Layout.new(3, vec2(1000, 824))
  ends = [End { is_right: true, line: 5 }, End { is_right: false, line: 2 }]
  var search = Search.new([Chain { level: 1, flipped: ends }], 3)
  (first, second) = (layout.switch_center(4, 5), layout.switch_center(2, 2))
  expect ringed(search, layout) == [first.map(round)]

  search.advance(1)
  expect ringed(search, layout) == [first.map(round)]
  expect search.marks(layout).any(mark => mark.from == first and mark.to == first.mix(second, 0.5))

  search.advance(1.5)
  expect ringed(search, layout) == [first.map(round), second.map(round)] and not search.is_over()

  search.advance(14)
  expect search.is_over()
}

fn ringed(search: Search, layout: Layout) -> List<Vec2> {
  search.marks(layout)
    .filter(mark => mark.shape is :outline)
    .map(mark => mark.from.mix(mark.to, 0.5).map(round))
}

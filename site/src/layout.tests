import ./column { Column }

const window = vec2(1000, 824)

test "each post has one line in each row, and a switch's two lines are neighbors" {
  depth = each(1..=8)
  layout = Layout.new(Depth(depth), window)
  for post in 1..layout.last_post() {
    column = Column.new(min(Int(post) - 1, 2 * depth - 1 - Int(post)))
    rows = List.filled_by(layout.line_count(), line => layout.row_of(post, u32(line)))
    expect rows.sorted() == List.filled_by(layout.line_count(), row => u32(row))
    for line, row in rows { expect rows[column.twin(u8(line))] == row ^ 1 }
  }
}

test "the inputs and outputs run in order down the two edges" {
  layout = Layout.new(3, window)
  expect layout.point(0, 0) == vec2(50, 62) and layout.point(0, 1) == vec2(50, 162)
  expect layout.point(6, 7) == vec2(950, 762)
}

test "every wire runs from left to right, even on a phone" {
  layout = Layout.new(Depth(each(1..=8)), each(window, vec2(320, 500)))
  for post in 0..layout.last_post() {
    (from, to) = layout.wire(post, 0)
    expect from.x < to.x
  }
}

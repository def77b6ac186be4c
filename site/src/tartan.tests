import ./column { first_lines }

// The greatest difference in red, green or blue, as a part of the screen's range.
fn contrast(a: Rgb, b: Rgb) -> F32 {
  apart = a.to_srgb() - b.to_srgb()
  max(apart.r.abs(), max(apart.g.abs(), apart.b.abs()))
}

test "on 8 and 16 lines, no two inputs have colors that are even close" {
  depth = Depth(each(3, 4))
  colors = first_lines(line_count(depth)).map(input => color_of(input, depth))
  for at, color in colors {
    for other in colors[..at] { expect contrast(color, other) > 0.19 }
  }
}

test "a larger board is still dyed in bands" {
  expect first_lines(16).all(input => color_of(input, 8) == crimson)
  expect first_lines(4).map(input => color_of(input, 5)) == [crimson, crimson, cream, crimson]
}

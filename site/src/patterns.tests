fn outputs_of(pattern: Pattern) -> List<Int> {
  var rng = random.new(1)
  pattern.outputs(8, edit rng)
}

expect outputs_of(:straight) == [0, 1, 2, 3, 4, 5, 6, 7]
expect outputs_of(:mirror) == [7, 6, 5, 4, 3, 2, 1, 0]
expect outputs_of(:riffle) == [0, 2, 4, 6, 1, 3, 5, 7]
expect outputs_of(:fold) == [0, 2, 4, 6, 7, 5, 3, 1]

test "every pattern fills a board of any size" {
  depth = Depth(each(1..=8))
  var rng = random.new(1)
  for pattern in Pattern.all {
    pairing = pattern.applied_to(striped(depth, line_count(depth)), depth, edit rng)
    expect pairing.stream_count() == line_count(depth) and plan.fits(pairing, depth)
  }
}

test "a pattern sends each busy input where it would on a full board, whichever are idle" (
  seed: u32,
) {
  var rng = random.new(seed)
  depth = Depth(rng.between(1, 8))
  lines = first_lines(line_count(depth))
  var earlier = with_streams(Pairing(), depth, lines.size, edit rng)
  for input in rng.sample(lines, rng.between(0, lines.size)) { earlier.hang_up(input) }

  for pattern in Pattern.all {
    var same_rng = copy rng
    outputs = pattern.outputs(lines.size, edit same_rng)
    woven = pattern.applied_to(earlier, depth, edit rng)
    for input in lines {
      expect woven.output_of[input] == earlier.output_of[input].map(_ => Line(outputs[input]))
    }
  }
}

test "changing the traffic leaves the remaining streams alone" {
  (before, after) = (each(0, 5, 16), each(0, 3, 9, 16))
  var rng = random.new(1)
  first = Pattern.mirror.applied_to(striped(4, before), 4, edit rng)
  second = with_streams(first, 4, after, edit rng)
  expect second.stream_count() == after
  expect first.output_of.count(
    output => output is some(line) and second.input_of[line] == first.input_of[line]
  ) == min(before, after)
}

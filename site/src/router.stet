// Sets the switches of a Benes network, one layer at a time from the outside in.
import ./chain { Chain, End, flip_alone, is_flipped_by, is_toggled, other_levels_are_left }
import ./column { Column, Level, Line, exit, max_lines }
import ./layer { Blocked, Layer }
import ./pairing { Pairing }

// `chains` has every flip that was made, in order.
pub data Routing { columns: List<Column>, chains: List<Chain> }

// The columns' levels go up by one as far as the middle, and then back down.
pub spec fn is_network(columns: [Column]) -> Bool {
  columns.size % 2 == 1 and every at, column in columns {
    column.level == columns[0].level + min(at, columns.size - 1 - at)
  }
}

// A bead that's put on any connected input comes out at that input's output.
pub spec fn carries(columns: [Column], pairing: Pairing) -> Bool {
  every input: Line {
    if pairing.output_of[input] is some(output) { exit(columns, input) == output }
  }
}

// These columns take each of a layer's streams from its left column to its right.
spec fn carries_inside(inner: [Column], layer: Layer) -> Bool {
  every input: Line {
    if layer.pairing.output_of[input] is some(output) {
      exit(inner, layer.left.pass(input)) == layer.right.pass(output)
    }
  }
}

// Every stream's two lines differ only in bits that switches of these levels can change.
pub spec fn is_within(pairing: Pairing, lowest: Level, highest: Level) -> Bool {
  every input: Line {
    if pairing.output_of[input] is some(output) { differ_within(input, output, lowest, highest) }
  }
}

pub spec fn differ_within(a: Line, b: Line, lowest: Level, highest: Level) -> Bool {
  (a >> highest) >> 1 == (b >> highest) >> 1 and ((a ^ b) >> lowest) << lowest == a ^ b
}

// The jams are the same, and no jammed switch has moved.
pub spec fn all_follow(columns: [Column], earlier: [Column]) -> Bool {
  columns.size == earlier.size and every at, column in columns { column.follows(earlier[at]) }
}

pub spec fn are_undamaged(columns: [Column]) -> Bool {
  every column in columns { column.is_undamaged() }
}

// Making the chains' flips turns the earlier columns into these, and each flip is of one of their
// switches. The middle column counts as a left one.
pub spec fn are_flipped_by(columns: [Column], earlier: [Column], chains: [Chain]) -> Bool {
  middle = columns.size / 2
  columns.size == earlier.size > 0
    and (every at, column in columns { is_flipped_by(column, earlier[at], at > middle, chains) })
    and every chain in chains {
      columns[0].level <= chain.level < columns[middle].level
        or chain.is_on(columns[middle].level, false)
    }
}

// Flips one switch of a clear path, as a chain by itself.
pub fn Routing.flip(edit self, at: Size, line: Line, earlier: ProofOnly<List<Column>>) {
  proved require at < @columns.size and not @columns[at].is_jammed(line)
  proved require is_network(earlier)
    and all_follow(@columns, earlier)
    and are_flipped_by(@columns, earlier, @chains)
  claim all_follow(@columns, earlier) and are_flipped_by(@columns, earlier, @chains)

  end = End { is_right: at > @columns.size / 2, line }
  flip_alone(edit @columns[at], end, :clear_path, edit @chains, proof_only(earlier[at]))
}

// Rearranges the switches to carry this pairing. It starts from where they stand, and flips only
// those that a conflict leads it to.
pub fn route(columns: [Column], pairing: Pairing) -> Routing fails Blocked {
  proved require is_network(columns)
  proved require is_within(pairing, columns[0].level, columns[columns.size / 2].level)
  claim if are_undamaged(columns) or carries(columns, pairing) { succeeds }
  claim if succeeds {
    carries(result.columns, pairing) and all_follow(result.columns, columns)
  }

  claim if succeeds { are_flipped_by(result.columns, columns, result.chains) }

  decreases (columns.size, 0)

  if columns.size == 1 { return route_middle(columns[0], pairing) }

  last = columns.size - 1
  var layer = Layer { left: columns[0], right: columns[last], pairing }
  proof needs_no_mending(columns, layer)
  var chains = layer.mend()

  // A stream that meets a jam further in gets one more try, through this layer's other half.
  inner = route_inside(layer, columns[1..last]) catch blocked {
    chains += layer.divert(blocked.line)
    route_inside(layer, columns[1..last])
  }

  proof wraps(layer, inner.columns)
  proof wraps_flips(columns, layer, chains, inner)
  Routing { columns: [layer.left] + inner.columns + [layer.right], chains: chains + inner.chains }
}

// Routes the columns between a layer's two. If a stream is blocked, it's named by the line on which
// it comes to the layer.
fn route_inside(layer: Layer, inner: [Column]) -> Routing fails Blocked {
  proved require is_network(inner) and inner[0].level == layer.left.level + 1
  proved require layer.is_mended()
    and is_within(layer.pairing, layer.left.level, inner[inner.size / 2].level)
  claim if are_undamaged(inner) or carries_inside(inner, layer) { succeeds }
  claim if succeeds { all_follow(result.columns, inner) }
  claim if succeeds { are_flipped_by(result.columns, inner, result.chains) }
  claim if succeeds { carries_inside(result.columns, layer) }

  decreases (inner.size, 1)

  proof narrows(layer, inner[inner.size / 2].level)
  route(inner, layer.inner_pairing()) catch blocked {
    fail Blocked { line: layer.left.pass(blocked.line) }
  }
}

// By the middle column, each stream's two ends are on the same switch.
fn route_middle(column: Column, pairing: Pairing) -> Routing {
  proved require is_within(pairing, column.level, column.level)
  claim if column.is_undamaged() or carries([column], pairing) { succeeds }
  claim if succeeds {
    carries(result.columns, pairing) and all_follow(result.columns, [column])
  }

  claim if succeeds { are_flipped_by(result.columns, [column], result.chains) }

  var middle = column, chains = List<Chain>()
  for index in 0..max_lines {
    invariant middle.follows(column) and is_flipped_by(middle, column, false, chains)
    invariant every chain in chains { chain.is_on(column.level, false) }
    invariant not carries([column], pairing) or identical(middle, column)
    invariant every input: Line {
      if input < index and pairing.output_of[input] is some(output) { middle.pass(input) == output }
    }

    line = Line(index)
    output = pairing.output_of[line] else continue
    if middle.pass(line) == output { continue }
    if middle.is_jammed(line) { fail Blocked { line } }

    // The flip suits the switch's other stream too, since that has the other output.
    prove middle.pass(middle.twin(line)) == output
    flip_alone(edit middle, End { is_right: false, line }, :middle, edit chains, proof_only(column))
  }

  Routing { columns: [middle], chains }
}

// A mended layer has dealt with its own bit, so the networks inside it don't have to.
proof fn narrows(layer: Layer, highest: Level) {
  require layer.left.level < highest
  require layer.is_mended() and is_within(layer.pairing, layer.left.level, highest)
  claim if layer.inner_pairing() returns inner { is_within(inner, layer.left.level + 1, highest) }
}

// A stream that's already carried stays in one half, so its two ends have chosen the same one.
proof fn needs_no_mending(columns: [Column], layer: Layer) {
  require is_network(columns) and columns.size > 1
  require identical(layer.left, columns[0]) and identical(layer.right, columns[columns.size - 1])
  claim if carries(columns, layer.pairing) {
    layer.is_mended() and carries_inside(columns[1..columns.size - 1], layer)
  }

  inner = columns[1..columns.size - 1]
  prove identical([layer.left] + inner + [layer.right], columns)
  wraps(layer, inner)
  prove every line: Line {
    exit(inner, line) & layer.left.bit() == line & layer.left.bit()
  } by {
    stays_in_half(inner, layer.left, line)
  }
}

proof fn stays_in_half(inner: [Column], outer: Column, line: Line) {
  require every column in inner { column.level > outer.level }
  claim exit(inner, line) & outer.bit() == line & outer.bit()

  if inner.size > 0 { stays_in_half(inner[1..], outer, inner[0].pass(line)) }
}

// A route through the whole is one through the left column, the inside and the right column.
proof fn wraps(layer: Layer, inner: [Column]) {
  claim every line: Line {
    exit([layer.left] + inner + [layer.right], line)
      == layer.right.pass(exit(inner, layer.left.pass(line)))
  }

  prove every line: Line {
    exit(inner + [layer.right], line) == layer.right.pass(exit(inner, line))
  } by {
    ends_with(inner, layer.right, line)
  }
}

proof fn ends_with(columns: [Column], last: Column, line: Line) {
  claim exit(columns + [last], line) == last.pass(exit(columns, line))

  if columns.size > 0 { ends_with(columns[1..], last, columns[0].pass(line)) }
}

// A layer's flips and those inside it are at different levels, so neither undoes the other.
proof fn wraps_flips(earlier: [Column], layer: Layer, chains: [Chain], inner: Routing) {
  require is_network(earlier) and earlier.size > 1 and layer.left.level == earlier[0].level
  require is_flipped_by(layer.left, earlier[0], false, chains)
  require is_flipped_by(layer.right, earlier[earlier.size - 1], true, chains)
  require every chain in chains { chain.level == layer.left.level }
  require all_follow(inner.columns, earlier[1..earlier.size - 1])
  require are_flipped_by(inner.columns, earlier[1..earlier.size - 1], inner.chains)
  claim are_flipped_by([layer.left] + inner.columns + [layer.right], earlier, chains + inner.chains)

  // The inner chains leave this layer alone, and its own leave the inner columns alone.
  prove every end: End { not is_toggled(inner.chains, layer.left.level, end) } by {
    other_levels_are_left(inner.chains, layer.left.level, end)
  }

  prove every column in inner.columns {
    every end: End { not is_toggled(chains, column.level, end) }
  } by {
    other_levels_are_left(chains, column.level, end)
  }
}

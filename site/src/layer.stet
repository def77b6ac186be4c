// The chain of conflicts, which is the heart of the board.
//
// A layer is two columns that mirror each other, with two smaller networks between them. A stream
// has to cross one of those, so the switches at its two ends have to choose the same one. If they
// don't, the stream is in conflict. Flipping either switch mends that, but may put the switch's
// other stream in conflict, and so on along a chain.
import ./chain { Chain, End, is_flipped_by, is_toggled_among }
import ./column { Column, Line, max_lines }
import ./pairing { Pairing }

// No way was found for the stream that comes in on this line.
pub data Blocked { line: Line }

pub data Layer { left: Column, right: Column, pairing: Pairing } where left.level == right.level

fn Layer.column_at(self, end: End) -> read Column {
  if end.is_right { @right } else { @left }
}

// The other end that shares this one's switch.
fn Layer.twin(self, end: End) -> End { End { ..end, line: @left.twin(end.line) } }

// The other end of this one's stream, if it has a stream.
fn Layer.far_end(self, end: End) -> End? {
  line = if end.is_right { @pairing.input_of[end.line] } else { @pairing.output_of[end.line] }
  End { is_right: not end.is_right, line: try line }
}

spec fn Layer.is_crossed(self, end: End) -> Bool { @column_at(end).is_crossed(end.line) }

fn Layer.half_at(self, end: End) -> Bool { @column_at(end).half_for(end.line) }

fn Layer.has_conflict(self, end: End) -> Bool {
  @far_end(end) is some(far) and @half_at(far) != @half_at(end)
}

fn Layer.flip(edit self, end: End) {
  proved require not @column_at(end).is_jammed(end.line)
  claim @follows(old self)
  claim every other: End {
    @half_at(other) == ((old self).half_at(other) != (other == end or other == @twin(end)))
  }

  claim every other: End {
    @is_crossed(other) == ((old self).is_crossed(other) != (other == end or other == @twin(end)))
  }

  if end.is_right { @right.flip(end.line) } else { @left.flip(end.line) }
}

// This differs from the earlier layer only in switches that aren't jammed.
pub spec fn Layer.follows(self, earlier: Layer) -> Bool {
  identical(@pairing, earlier.pairing)
    and @left.follows(earlier.left)
    and @right.follows(earlier.right)
}

pub spec fn Layer.is_undamaged(self) -> Bool { @left.is_undamaged() and @right.is_undamaged() }

// These are the switches that were flipped to get here from the earlier layer. None is jammed.
spec fn Layer.has_flipped(self, earlier: Layer, flipped: [End]) -> Bool {
  (every end in flipped { not @column_at(end).is_jammed(end.line) }) and every end: End {
    (@is_crossed(end) != earlier.is_crossed(end)) == is_toggled_among(flipped, @left.level, end)
  }
}

// Each flip moves the switch's other stream, and the next flip is at that stream's far end.
spec fn Layer.is_chain(self, flipped: [End]) -> Bool {
  not flipped.is_empty()
    and every at in 1..flipped.size { @far_end(@twin(flipped[at - 1])) == flipped[at] }
}

// These are chains of this layer's, and making their flips turns the earlier layer into this one.
pub spec fn Layer.is_reached_by(self, earlier: Layer, chains: [Chain]) -> Bool {
  (every chain in chains { chain.level == @left.level and @is_chain(chain.flipped) })
    and is_flipped_by(@left, earlier.left, false, chains)
    and is_flipped_by(@right, earlier.right, true, chains)
}

// Mends the conflict at `start`, and each one that it causes. Returns the switches that it flipped,
// or none if it came to a jammed one.
fn Layer.follow_chain(edit self, start: End) -> List<End>? {
  proved require @has_conflict(start)
  claim terminates
  claim @follows(old self)
  claim if (old self).is_undamaged() { result is not none }
  claim if result is not none {
    every end: End {
      if @has_conflict(end) { (old self).has_conflict(end) and end != start }
    }
  }

  claim if result is some(flipped) {
    @is_chain(flipped) and flipped[0] == start and @has_flipped(old self, flipped)
  }

  var flipped = List<End>(), end = start
  spec lean = @leans(start)
  loop {
    invariant @follows(old self) and @has_conflict(end)
    invariant every other: End {
      if @has_conflict(other) and other != end and @far_end(other) != end {
        (old self).has_conflict(other) and other != start and @far_end(other) != start
      }
    }

    invariant @is_chain(flipped + [end]) and (flipped + [end])[0] == start
    invariant @has_flipped(old self, flipped)

    // The next end leans as the first did, and those that have been flipped lean the other way.
    invariant @leans(end) == lean
    invariant every done in flipped { @leans(done) != lean }
    invariant every done in flipped {
      @far_end(@twin(done)) is some(next) and (next == end or flipped.has(next))
    }

    // So the chain never comes back to an end, and it has to stop.
    invariant flipped.all_distinct(done => number_of(done))
    decreases 2 * max_lines - flipped.size

    if @column_at(end).is_jammed(end.line) { return none }
    prove not flipped.has(@twin(end))
    @flip(end)
    flipped.push(end)
    proof pigeonhole_in_range(flipped, done => number_of(done), 0, 2 * max_lines)

    neighbor = @twin(end)
    if not @has_conflict(neighbor) { return flipped }
    end = @far_end(neighbor) else panic("an end that has a conflict has a stream")
  }
}

// A chain reaches every switch leaning the same way, and leaves it leaning the other.
spec fn Layer.leans(self, end: End) -> Bool { @half_at(end) != end.is_right }

spec fn number_of(end: End) -> Int {
  Int(end.line) + (if end.is_right { max_lines } else { 0 })
}

// Mends one stream's conflict by the shorter of the chains that start at its two ends.
fn Layer.mend_stream(edit self, near: End) -> List<End> {
  proved require @has_conflict(near)
  claim @follows(old self)
  claim if (old self).is_undamaged() { succeeds }
  claim if succeeds {
    every end: End {
      if @has_conflict(end) { (old self).has_conflict(end) and end != near }
    }
  }

  claim if succeeds { @is_chain(result) and @has_flipped(old self, result) }

  far = @far_end(near) else panic("an end that has a conflict has a stream")
  var other_way = self
  from_far = other_way.follow_chain(far)
  from_near = @follow_chain(near)
  if from_far is some(chain) and chain.size < (from_near?.size else Int.max_value()) {
    self = other_way
    return chain
  }

  from_near else fail Blocked { line: near.line }
}

// Both ends of every stream choose the same half.
pub spec fn Layer.is_mended(self) -> Bool {
  every input: Line {
    if @pairing.output_of[input] is some(output) {
      @left.half_for(input) == @right.half_for(output)
    }
  }
}

// Flips switches until no stream is in conflict. Only a jam can prevent that.
pub fn Layer.mend(edit self) -> List<Chain> {
  claim @follows(old self)
  claim if (old self).is_undamaged() { succeeds }
  claim if succeeds { @is_mended() and @is_reached_by(old self, result) }
  claim if (old self).is_mended() { succeeds and identical(self, old self) }

  var chains = List<Chain>()
  for index in 0..max_lines {
    invariant @follows(old self) and @is_reached_by(old self, chains)
    invariant not (old self).is_mended() or identical(self, old self)
    invariant every input: Line {
      input >= index or not @has_conflict(End { is_right: false, line: input })
    }

    end = End { is_right: false, line: Line(index) }
    if @has_conflict(end) { chains.push(Chain(@left.level, @mend_stream(end))) }
  }

  chains
}

// Sends the stream from this input through the other half, and mends the conflicts that follow.
pub fn Layer.divert(edit self, input: Line) -> List<Chain> {
  claim if succeeds {
    @follows(old self) and @is_mended() and @is_reached_by(old self, result)
  }

  if @left.is_jammed(input) { fail Blocked { line: input } }
  @left.flip(input)

  // The switch is held meanwhile, or the quickest mend would be to flip it back.
  @left.set_jammed(input, true)
  chains = @mend()
  @left.set_jammed(input, false)
  [Chain(@left.level, [End { is_right: false, line: input }], cause: :second_try)] + chains
}

// What the networks inside this layer have to carry.
pub fn Layer.inner_pairing(self) -> Pairing { @pairing.between(@left, @right) }

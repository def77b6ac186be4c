// The router's account of the switches that it flipped, which the spark and an explanation replay.
import ./column { Column, Level, Line }

// Where a line meets a layer's left column from the left, or its right column from the right.
pub data End { is_right: Bool, line: Line }

// Why the router made a flip.
pub type Cause = conflict | middle | second_try | clear_path

// The switches that were flipped to mend one conflict, in order. A flip that has another cause is
// a chain by itself.
pub type Chain {
  pub readonly level: Level,
  pub readonly flipped: List<End>,
  pub readonly cause: Cause,
}
  claim goes_by_turns(@flipped)

// Left and right switches alternate.
pub spec fn goes_by_turns(flipped: [End]) -> Bool {
  every at in 1..flipped.size { flipped[at].is_right != flipped[at - 1].is_right }
}

pub fn Chain.new(level: Level, take flipped: List<End>, cause: Cause = :conflict) -> Chain {
  proved require goes_by_turns(flipped)

  Chain { level, flipped, cause }
}

// All of its flips are in this one column.
pub spec fn Chain.is_on(self, level: Level, is_right: Bool) -> Bool {
  @level == level and every end in @flipped { end.is_right == is_right }
}

// Making these flips, one after another, leaves this end's switch the other way.
pub spec fn is_toggled_among(flipped: [End], level: Level, end: End) -> Bool {
  last = flipped.last() else return false
  is_same_switch = last == end or End { ..last, line: last.line ^ (u8(1) << level) } == end
  is_toggled_among(flipped[..flipped.size - 1], level, end) != is_same_switch
}

// So does making the flips of all these chains.
pub spec fn is_toggled(chains: [Chain], level: Level, end: End) -> Bool {
  last = chains.last() else return false
  is_toggled(chains[..chains.size - 1], level, end)
    != (last.level == level and is_toggled_among(last.flipped, level, end))
}

// None of the chain's flips is of a switch that's jammed in this column.
pub spec fn Chain.spares_jams(self, column: Column, is_right: Bool) -> Bool {
  @level != column.level
    or every end in @flipped { end.is_right != is_right or not column.is_jammed(end.line) }
}

// Making the chains' flips turns the earlier column into this one, and no jam is in their way.
pub spec fn is_flipped_by(
  column: Column,
  earlier: Column,
  is_right: Bool,
  chains: [Chain],
) -> Bool {
  (every chain in chains { chain.spares_jams(column, is_right) }) and every line: Line {
    (column.is_crossed(line) != earlier.is_crossed(line))
      == is_toggled(chains, column.level, End { is_right, line })
  }
}

// Flips a switch that puts no other stream in conflict, and adds that to the chains.
pub fn flip_alone(
  edit column: Column,
  end: End,
  cause: Cause,
  edit chains: List<Chain>,
  earlier: ProofOnly<Column>,
) {
  proved require not column.is_jammed(end.line)
  proved require is_flipped_by(column, earlier, end.is_right, chains)
  claim is_flipped_by(column, earlier, end.is_right, chains)

  column.flip(end.line)
  chains.push(Chain(column.level, [end], cause: cause))
}

pub proof fn toggles_add_up(first: [Chain], second: [Chain], level: Level, end: End) {
  about is_toggled(first + second, level, end)
  claim is_toggled(first + second, level, end)
    == (is_toggled(first, level, end) != is_toggled(second, level, end))

  if second.size > 0 { toggles_add_up(first, second[..second.size - 1], level, end) }
}

pub proof fn other_levels_are_left(chains: [Chain], level: Level, end: End) {
  require every chain in chains { chain.level != level }
  claim not is_toggled(chains, level, end)

  if chains.size > 0 { other_levels_are_left(chains[..chains.size - 1], level, end) }
}

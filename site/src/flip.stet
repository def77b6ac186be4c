// The router's chains, laid out as one list of flips.
import ./chain { Cause, Chain, End, is_toggled, is_toggled_among }
import ./column { Column, Level, Line }
import ./layout { row_at_level }
import ./plan { Depth, Plan, SwitchId, column_count }
import ./router { all_follow, are_flipped_by }

// In a conflict or a second try, `line` is the one on which the stream that needed the flip comes
// from the nearer edge. `continues_chain` is true if the flip before made this one necessary.
pub data Flip { column: Size, line: Line, cause: Cause, continues_chain: Bool }

pub fn Flip.switch(self) -> SwitchId { SwitchId { column: @column, line: @line } }

pub fn Flip.level(self, depth: Depth) -> Int { min(@column, column_count(depth) - 1 - @column) }

// How many switches are above this one.
pub fn Flip.row(self, depth: Depth) -> Int {
  require @column < column_count(depth)

  row_at_level(u32(depth), u32(@level(depth)), @line) / 2
}

// It's a flip of this line's switch, in the column at `at`, which has this level.
pub spec fn Flip.is_of(self, at: Int, level: Level, line: Line) -> Bool {
  @column == at and (@line == line or @line ^ (u8(1) << level) == line)
}

// Making these flips, in any order, leaves that switch the other way.
pub spec fn is_flipped_in(flips: [Flip], at: Int, level: Level, line: Line) -> Bool {
  flips.count(flip => flip.is_of(at, level, line)) % 2 == 1
}

// Each flip is of a switch that's free to move, and making them all turns the earlier columns into
// these.
pub spec fn are_reached_by(columns: [Column], earlier: [Column], flips: [Flip]) -> Bool {
  all_follow(columns, earlier)
    and (every flip in flips {
      flip.column < earlier.size and not earlier[flip.column].is_jammed(flip.line)
    })
    and every at, column in earlier {
      every line: Line {
        (columns[at].is_crossed(line) != column.is_crossed(line))
          == is_flipped_in(flips, at, column.level, line)
      }
    }
}

spec fn column_of(level: Level, is_right: Bool, depth: Depth) -> Int {
  if is_right { column_count(depth) - 1 - level } else { level }
}

// The middle column counts as a left one.
spec fn is_on_board(level: Level, is_right: Bool, depth: Depth) -> Bool {
  level < if is_right { depth - 1 } else { depth }
}

spec fn stays_on_board(chain: Chain, depth: Depth) -> Bool {
  every end in chain.flipped { is_on_board(chain.level, end.is_right, depth) }
}

// They're in the order that they were made.
pub fn flips_in(chains: [Chain], depth: Depth) -> List<Flip> {
  require every chain in chains { chain.level < depth }
  claim if (every chain in chains { stays_on_board(chain, depth) }) {
    are_flips_of(result, chains, depth)
  }

  var flips = List<Flip>()
  for chain in chains { flips += flips_along(chain, depth) }

  flips
}

spec fn are_flips_of(flips: [Flip], chains: [Chain], depth: Depth) -> Bool {
  (every flip in flips {
    any chain in chains { flip.is_in(chain, depth) }
  })
    and every level: Level {
      every end: End {
        if is_on_board(level, end.is_right, depth) {
          is_flipped_in(flips, column_of(level, end.is_right, depth), level, end.line)
            == is_toggled(chains, level, end)
        }
      }
    }
}

spec fn Flip.is_in(self, chain: Chain, depth: Depth) -> Bool {
  any end in chain.flipped {
    @line == end.line and @column == column_of(chain.level, end.is_right, depth)
  }
}

fn flips_along(chain: Chain, depth: Depth) -> List<Flip> {
  proved require chain.level < depth
  claim every flip in result { flip.is_in(chain, depth) }
  claim every level: Level {
    every end: End {
      if stays_on_board(chain, depth) and is_on_board(level, end.is_right, depth) {
        is_flipped_in(result, column_of(level, end.is_right, depth), level, end.line)
          == (chain.level == level and is_toggled_among(chain.flipped, level, end))
      }
    }
  }

  var flips = List<Flip>()
  for at, next in chain.flipped {
    column = if next.is_right { column_count(depth) - 1 - chain.level } else { chain.level }
    flips.push(Flip { column, line: next.line, cause: chain.cause, continues_chain: at > 0 })
  }

  flips
}

// The flips of a request's chains lead from the old plan's switches to the new one's.
pub fn flips_between(before: Plan, after: Plan, chains: [Chain]) -> List<Flip> {
  proved require all_follow(after.columns, before.columns)
    and are_flipped_by(after.columns, before.columns, chains)
  claim are_reached_by(after.columns, before.columns, result)

  flips_in(chains, after.depth)
}

// This flip's switch was free, and has moved. No other has, and the jams are the same.
pub spec fn Flip.is_only_change(self, now: [Column], was: [Column]) -> Bool {
  all_follow(now, was)
    and @column < was.size
    and not was[@column].is_jammed(@line)
    and every at, column in was {
      every line: Line {
        (now[at].is_crossed(line) != column.is_crossed(line)) == @is_of(at, column.level, line)
      }
    }
}

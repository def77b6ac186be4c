// The router's chains, laid out as one list of flips.
import ./chain { Cause, Chain }
import ./column { Line }
import ./layout { row_at_level }
import ./plan { Depth, column_count }

// In a conflict or a second try, `line` is the one on which the stream that needed the flip comes
// from the nearer edge. `follows` is true if the flip was made necessary by the one before.
pub data Flip { column: Size, line: Line, cause: Cause, follows: Bool }

pub fn Flip.post(self) -> u32 { u32(@column + 1) }

pub fn Flip.level(self, depth: Depth) -> Int { min(@column, column_count(depth) - 1 - @column) }

// How many switches are above this one.
pub fn Flip.row(self, depth: Depth) -> Int {
  row_at_level(u32(depth), u32(@level(depth)), @line) / 2
}

// They're in the order that they were made.
pub fn flips_in(chains: [Chain], depth: Depth) -> List<Flip> {
  var flips = List<Flip>()
  for chain in chains {
    for at, end in chain.flipped {
      column = if end.is_right { column_count(depth) - 1 - chain.level } else { chain.level }
      flips.push(Flip { column, line: end.line, cause: chain.cause, follows: at > 0 })
    }
  }

  flips
}

// The board, with the clock that drives it.
import ./board { Board }
import ./column { Line, max_lines }
import ./pairing { Pairing }
import ./plan { Depth, line_count }

const long_ago = -1000

// `phase` runs from 0.0 to 1.0 between one tick and the next. `thrown_at` has the tick at which
// each switch last moved.
pub type Exchange {
  pub readonly board: Board,
  pub readonly ticks: Int = 0,
  pub readonly phase: F64 = 0.0,
  thrown_at: List<[Int; max_lines]>,
}

// It opens with the board already full of beads.
pub fn Exchange.new(depth: Depth) -> Exchange {
  var board = Board.new(depth), pairing = Pairing()
  for line in 0..line_count(depth) {
    if not starts_idle(line, depth) {
      pairing.connect(Line(line), Line(line_count(depth) - 1 - line))
    }
  }

  _ = board.request(pairing) catch _ { panic("a new board is undamaged") }
  for _ in 0..board.slots.size { _ = board.tick() }
  Exchange { board, thrown_at: List.filled(board.columns.size, [long_ago; max_lines]) }
}

// The idle inputs come in small groups, which make the plaid's dark stripes.
fn starts_idle(line: Int, depth: Depth) -> Bool {
  if depth <= 5 { line % 4 == 3 and line % 16 != 11 } else { line % 32 >= 27 }
}

pub fn Exchange.depth(self) -> Depth { @board.plan.depth }

// A small board's gaps are wider, so it needs fewer ticks to keep its beads moving as fast.
pub fn Exchange.ticks_per_second(self) -> F64 { 2.0 + F64(@depth()) * 0.6 }

pub fn Exchange.advance(edit self, seconds: F64) {
  @phase += seconds * @ticks_per_second()
  while @phase >= 1.0 {
    @phase -= 1.0
    @tick()
  }
}

fn Exchange.tick(edit self) {
  before = copy @board.columns
  _ = @board.tick()
  @ticks += 1
  for at, column in @board.columns {
    for line in 0..line_count(@depth()) {
      if column.is_crossed(Line(line)) != before[at].is_crossed(Line(line)) {
        @thrown_at[at][line] = @ticks
      }
    }
  }
}

pub fn Exchange.ticks_since_throw(self, column: Size, line: Line) -> Int {
  @ticks - @thrown_at[column][line]
}

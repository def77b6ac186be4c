// A request that flipped some switches, kept so that it can be gone through one flip at a time.
import ./chain { Chain }
import ./column { Column, Line }
import ./flip { Flip, flips_in }
import ./plan { Depth, Plan }
import ./step { Step }

// `before` is the switches as the request found them, and `after` is the plan that it left.
pub type Explanation {
  pub readonly notice: Text,
  pub readonly before: List<Column>,
  pub readonly after: Plan,
  pub readonly flips: List<Flip>,
}

pub fn Explanation.new(before: Plan, after: Plan, chains: [Chain], notice: Str) -> Explanation {
  flips = in_telling_order(flips_in(chains, after.depth), after.depth)
  Explanation { notice, before: before.columns, after, flips }
}

// The router works from the outer columns inward, so the streams that are drawn through a switch
// are already the ones that its flip is for. Clear paths are laid from left to right, and have to
// be put in that order.
fn in_telling_order(take flips: List<Flip>, depth: Depth) -> List<Flip> {
  if flips.all(flip => flip.cause == :clear_path) {
    flips.sort_by(flip => (flip.level(depth), flip.column, flip.row(depth)))
  }

  flips
}

// The board after this many of the flips.
pub fn Explanation.step(self, number: Size) -> Step {
  require number <= @flips.size

  var columns = @before
  for flip in @flips[..number] {
    if columns[flip.column].is_jammed(flip.line) { panic("the router flips no jammed switch") }
    columns[flip.column].flip(flip.line)
  }

  chain = chain_ending(@flips[..number], @after.depth)
  Step { number, depth: @after.depth, columns, pairing: @after.pairing, chain }
}

// The last of these flips, after those that led to it.
fn chain_ending(flips: [Flip], depth: Depth) -> List<Flip> {
  start = flips.find_last_where(flip => not flip.follows) else return []

  // A layer has no conflicts when a second try is made, so any that come after are its doing.
  level = flips[start].level(depth)
  flips[..start].filter(flip => flip.cause == :second_try and flip.level(depth) == level)
    + flips[start..]
}

// The first step after this one whose words name the input. It goes round, as far as this one.
pub fn Explanation.next_naming(self, input: Line, after: Size) -> Size? {
  for ahead in 0..@flips.size {
    number = (after + ahead) % @flips.size + 1
    if @step(number).streams().has(input) { return number }
  }

  none
}

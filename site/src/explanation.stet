// A request that flipped some switches, kept so that it can be gone through one flip at a time.
import ./chain { Chain }
import ./column { Column, Line, exit }
import ./flip { Flip, are_reached_by, flips_between }
import ./hold { alike_settings_end_alike, are_set_alike }
import ./plan { Depth, Plan, column_count }
import ./router { all_follow, are_flipped_by, carries }
import ./step { Step }

// `before` is the switches as the request found them, and `after` is the plan that it left.
pub type Explanation {
  pub readonly notice: Text,
  pub readonly before: List<Column>,
  pub readonly after: Plan,
  pub readonly flips: List<Flip>,
}
  claim are_reached_by(@after.columns, @before, @flips)

pub fn Explanation.new(before: Plan, after: Plan, chains: [Chain], notice: Str) -> Explanation {
  proved require all_follow(after.columns, before.columns)
    and are_flipped_by(after.columns, before.columns, chains)
  claim identical(result.before, before.columns) and identical(result.after, after)

  // Keeping a request can't spoil it.
  claim terminates
  claim never panics

  flips = in_telling_order(flips_between(before, after, chains), after.depth)
  Explanation { notice, before: before.columns, after, flips }
}

// The router works from the outer columns inward, so the streams that are drawn through a switch
// are already the ones that its flip is for. Clear paths are laid from left to right, and have to
// be put in that order.
fn in_telling_order(take flips: List<Flip>, depth: Depth) -> List<Flip> {
  proved require every flip in flips { flip.column < column_count(depth) }
  claim is_permutation(result, old flips)

  if flips.all(flip => flip.cause == :clear_path) {
    flips.sort_by(flip => (flip.level(depth), flip.column, flip.row(depth)))
  }

  flips
}

// The board after this many of the flips.
pub fn Explanation.step(self, number: Size) -> Step {
  require number <= @flips.size
  claim identical(result.pairing, @after.pairing)
  claim are_reached_by(result.columns, @before, @flips[..number])
  claim result.flip() == @flips[..number].last()

  var columns = @before
  for done, flip in @flips[..number] {
    invariant are_reached_by(columns, @before, @flips[..done])

    columns[flip.column].flip(flip.line)
  }

  chain = chain_ending(@flips[..number], @after.depth)
  Step { number, depth: @after.depth, columns, pairing: @after.pairing, chain }
}

// The last of these flips, after those that led to it.
fn chain_ending(flips: [Flip], depth: Depth) -> List<Flip> {
  claim result.last() == flips.last()

  start = flips.find_last_where(flip => not flip.continues_chain) else return flips

  // A layer has no conflicts when a second try is made, so any that come after are its doing.
  level = flips[start].level(depth)
  flips[..start].filter(flip => flip.cause == :second_try and flip.level(depth) == level)
    + flips[start..]
}

// The first step after this one whose words name the input. It goes round, as far as this one.
pub fn Explanation.next_naming(self, input: Line, after: Size) -> Size? {
  for ahead in 0..@flips.size {
    number = (after + ahead) % @flips.size + 1
    if @step(number).streams().has(input) { return number }
  }

  none
}

// It goes from the switches before the request to those after it, and ends with no stream broken.
pub proof fn goes_from_before_to_after(explanation: Explanation) {
  claim if explanation.step(0) returns first { are_set_alike(first.columns, explanation.before) }
  claim if explanation.step(explanation.flips.size) returns last {
    are_set_alike(last.columns, explanation.after.columns) and carries(last.columns, last.pairing)
  }

  if explanation.step(explanation.flips.size) returns last {
    prove are_set_alike(last.columns, explanation.after.columns)
    prove every input: Line {
      exit(last.columns, input) == exit(explanation.after.columns, input)
    } by {
      alike_settings_end_alike(last.columns, explanation.after.columns, input)
    }
  }
}

// Each step changes its own switch, which isn't jammed, and no other switch and no jam.
pub proof fn changes_one_switch(explanation: Explanation, number: Size) {
  require 1 <= number <= explanation.flips.size
  claim if explanation.step(number - 1) returns was and explanation.step(number) returns now {
    now.flip() is some(flip) and flip.is_only_change(now.columns, was.columns)
  }
}

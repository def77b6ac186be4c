// What a request did to the board.
import ./chain { Chain }
import ./column { Column, Line }
import ./hold { keeps_route }
import ./plan { Plan, line_count }
import ./router { are_flipped_by }

// `redirected` are the inputs that have a new output. `disturbed` are those that kept their output,
// but were given another route to make room.
pub data Change {
  redirected: List<Line>,
  disturbed: List<Line>,
  flip_count: Int,
  chains: List<Chain>,
}

spec fn is_disturbed(before: Plan, after: Plan, input: Line) -> Bool {
  after.pairing.is_bystander(before.pairing, input)
    and not keeps_route(after.columns, before.columns, input)
}

// Its chains turn the one plan into the other, and it names just the streams that made way.
pub spec fn Change.accounts_for(self, before: Plan, after: Plan) -> Bool {
  are_flipped_by(after.columns, before.columns, @chains) and @names_disturbed(before, after)
}

pub spec fn Change.names_disturbed(self, before: Plan, after: Plan) -> Bool {
  every input: Line { @disturbed.has(input) == is_disturbed(before, after, input) }
}

pub fn Change.between(before: Plan, after: Plan, take chains: List<Chain>) -> Change {
  proved require before.depth == after.depth
  claim terminates
  claim never panics
  claim identical(result.chains, old chains)
  claim every input: Line {
    result.redirected.has(input) == after.pairing.is_newcomer(before.pairing, input)
  }

  claim every input: Line {
    result.disturbed.has(input) == is_disturbed(before, after, input)
  }

  var change = Change { redirected: [], disturbed: [], flip_count: 0, chains }
  for at, column in after.columns {
    change.flip_count += column.switches(line_count(after.depth))
      .count(line => column.is_crossed(line) != before.columns[at].is_crossed(line))
  }

  for index in 0..line_count(after.depth) {
    invariant every input: Line {
      change.disturbed.has(input) == (input < index and is_disturbed(before, after, input))
    }

    line = Line(index)
    output = after.pairing.output_of[line] else continue
    if before.pairing.output_of[line] != output {
      change.redirected.push(line)
    } else if has_moved(before, after, line) {
      change.disturbed.push(line)
    }
  }

  change
}

fn has_moved(before: Plan, after: Plan, input: Line) -> Bool {
  proved require before.depth == after.depth
  claim result != keeps_route(after.columns, before.columns, input)

  (was, now) = (before.route_of(input), after.route_of(input))
  proof same_lines_are_same_route(after.columns, before.columns, now, was)
  was != now
}

proof fn same_lines_are_same_route(columns: [Column], earlier: [Column], now: [Line], was: [Line]) {
  require columns.size == earlier.size == now.size - 1 == was.size - 1 and now[0] == was[0]
  require every at, column in columns { now[at + 1] == column.pass(now[at]) }
  require every at, column in earlier { was[at + 1] == column.pass(was[at]) }
  claim keeps_route(columns, earlier, was[0]) == (now == was)

  if columns.size > 0 and now[1] == was[1] {
    same_lines_are_same_route(columns[1..], earlier[1..], now[1..], was[1..])
  }
}

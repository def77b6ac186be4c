// What a request did to the board.
import ./chain { Chain }
import ./column { Line }
import ./plan { Plan, line_count }

// `redirected` are the inputs that have a new output. `disturbed` are those that kept their output,
// but were given another route to make room.
pub data Change {
  redirected: List<Line>,
  disturbed: List<Line>,
  flip_count: Int,
  chains: List<Chain>,
}

pub fn Change.between(before: Plan, after: Plan, take chains: List<Chain>) -> Change {
  var change = Change { redirected: [], disturbed: [], flip_count: 0, chains }
  for at, column in after.columns {
    change.flip_count += column.switches(line_count(after.depth))
      .count(line => column.is_crossed(line) != before.columns[at].is_crossed(line))
  }

  for index in 0..line_count(after.depth) {
    line = Line(index)
    output = after.pairing.output_of[line] else continue
    if before.pairing.output_of[line] != output {
      change.redirected.push(line)
    } else if before.route_of(line) != after.route_of(line) {
      change.disturbed.push(line)
    }
  }

  change
}

// Changes from one pairing to another, and moves no other stream if it can help it.
//
// The router mends one layer at a time, and can't see what that will cost further in. So if it has
// moved a bystander, or been stopped by a jam, this looks for clear paths instead.
import ./chain { Chain, End }
import ./clear_path { Stream }
import ./column { Column, Line, exit, first_lines, max_lines }
import ./layer { Blocked }
import ./pairing { Pairing }
import ./router {
  Routing, all_follow, are_flipped_by, are_undamaged, carries, is_network, is_within,
}

// This covers a band of eight that trades with another. A larger request is a new weave, which
// would take long to lay path by path, and would seldom fit.
const most_newcomers = 16

// The columns carry `before`, and are to carry `wanted`.
pub fn reroute(columns: [Column], before: Pairing, wanted: Pairing) -> Routing fails Blocked {
  newcomers = newcomers_to(wanted, before)
  if newcomers.size > most_newcomers { return router.route(columns, wanted) }

  held = with_bystanders_held(columns, before, wanted)
  routing = router.route(columns, wanted) catch blocked {
    return by_clear_paths(columns, held, newcomers) else fail blocked
  }

  if leaves_alone(routing.columns, held) { return routing }
  by_clear_paths(columns, held, newcomers) else routing
}

fn newcomers_to(wanted: Pairing, before: Pairing) -> List<Stream> {
  var newcomers = List<Stream>()
  for index in 0..max_lines {
    line = Line(index)
    output = wanted.output_of[line] else continue
    if before.output_of[line] != output { newcomers.push(Stream { line, output }) }
  }

  newcomers
}

fn with_bystanders_held(columns: [Column], before: Pairing, wanted: Pairing) -> List<Column> {
  var held: List<Column> = columns
  for index in 0..max_lines {
    if wanted.output_of[index] is some(output) and before.output_of[index] == output {
      hold_route(edit held, Line(index))
    }
  }

  held
}

// Jams each switch on the route from this line.
fn hold_route(edit columns: [Column], line: Line) {
  if columns.is_empty() { return }
  columns[0].set_jammed(line, true)
  next = columns[0].pass(line)
  hold_route(edit columns[1..], next)
}

fn leaves_alone(columns: [Column], held: [Column]) -> Bool {
  for at, column in held {
    for index in 0..max_lines {
      line = Line(index)
      if column.is_jammed(line) and column.is_crossed(line) != columns[at].is_crossed(line) {
        return false
      }
    }
  }

  true
}

// The newcomers are steered two at a time, and then held. So nothing is missed for a call or a
// trade, but in a larger request the first streams may take paths that the later ones needed.
fn by_clear_paths(columns: [Column], take held: List<Column>, newcomers: [Stream]) -> Routing? {
  for at in 0..newcomers.size by 2 {
    (a, b) = (newcomers[at], newcomers[min(at + 1, newcomers.size - 1)])
    if not clear_path.steer(edit held, a, b) { return none }
    hold_route(edit held, a.line)
    hold_route(edit held, b.line)
  }

  flipped_to_match(columns, held)
}

// No flip puts another stream in conflict, so each is a chain by itself.
fn flipped_to_match(columns: [Column], setting: [Column]) -> Routing {
  var routing = Routing { columns, chains: [] }
  for at, column in setting {
    for index in 0..max_lines {
      line = Line(index)
      if routing.columns[at].is_crossed(line) != column.is_crossed(line) {
        routing.columns[at].flip(line)
        routing.chains.push(Chain(column.level, [End { is_right: at > columns.size / 2, line }]))
      }
    }
  }

  routing
}

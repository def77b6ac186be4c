// Changes from one pairing to another, and moves no other stream if it can help it.
//
// The router mends one layer at a time, and can't see what that will cost further in. So if it has
// moved a bystander, or been stopped by a jam, this looks for clear paths instead.
import ./clear_path { Stream }
import ./column { Column, Line, exit, max_lines }
import ./hold { are_set_alike, hold_route, keeps_route, leaves_alone, obeys }
import ./layer { Blocked }
import ./pairing { Pairing }
import ./router {
  Routing, all_follow, are_flipped_by, are_undamaged, carries, is_network, is_within,
}

// This covers a band of eight that trades with another. A larger request is a new weave, which
// would take long to lay path by path, and would seldom fit.
const most_newcomers = 16

// Every stream that keeps its output keeps its route too.
pub spec fn spares(columns: [Column], earlier: [Column], before: Pairing, wanted: Pairing) -> Bool {
  every input: Line {
    if wanted.is_bystander(before, input) { keeps_route(columns, earlier, input) }
  }
}

// Some setting that the jams allow carries the new pairing, with no bystander moved.
pub spec fn has_room(columns: [Column], before: Pairing, wanted: Pairing) -> Bool {
  any setting: List<Column> {
    obeys(setting, columns)
      and carries(setting, wanted)
      and spares(setting, columns, before, wanted)
  }
}

pub fn reroute(columns: [Column], before: Pairing, wanted: Pairing) -> Routing fails Blocked {
  proved require is_network(columns) and carries(columns, before)
  proved require is_within(wanted, columns[0].level, columns[columns.size / 2].level)
  claim if are_undamaged(columns) or carries(columns, wanted) { succeeds }
  claim if succeeds {
    carries(result.columns, wanted)
      and all_follow(result.columns, columns)
      and are_flipped_by(result.columns, columns, result.chains)
  }

  claim if wanted.is_one_call_from(before) and has_room(columns, before, wanted) {
    succeeds and spares(result.columns, columns, before, wanted)
  }

  newcomers = newcomers_to(wanted, before)
  if newcomers.size > most_newcomers { return router.route(columns, wanted) }

  held = with_bystanders_held(columns, before, wanted)
  prove every setting: List<Column> {
    if obeys(setting, held) {
      (every stream in newcomers { stream.arrives(setting) }) == carries(setting, wanted)
    }
  } by {
    prove every input: Line {
      if wanted.is_bystander(before, input) { exit(setting, input) == exit(columns, input) }
    } by {
      hold.kept_route_ends_alike(setting, columns, input)
    }
  }

  routing = router.route(columns, wanted) catch blocked {
    return by_clear_paths(columns, held, newcomers) else fail blocked
  }

  if leaves_alone(routing.columns, held) { return routing }
  by_clear_paths(columns, held, newcomers) else routing
}

fn newcomers_to(wanted: Pairing, before: Pairing) -> List<Stream> {
  claim every stream in result { wanted.output_of[stream.line] == stream.output }
  claim every input: Line {
    if wanted.is_newcomer(before, input) {
      any stream in result { stream.line == input }
    }
  }

  claim if wanted.is_one_call_from(before) { result.size <= 2 }

  var newcomers = List<Stream>()
  for index in 0..max_lines {
    invariant every at in 1..newcomers.size { newcomers[at - 1].line < newcomers[at].line }

    line = Line(index)
    output = wanted.output_of[line] else continue
    if before.output_of[line] != output { newcomers.push(Stream { line, output }) }
  }

  newcomers
}

fn with_bystanders_held(columns: [Column], before: Pairing, wanted: Pairing) -> List<Column> {
  claim are_set_alike(result, columns)
  claim every setting: List<Column> {
    obeys(setting, result) == (obeys(setting, columns) and spares(setting, columns, before, wanted))
  }

  var held: List<Column> = columns
  for index in 0..max_lines {
    invariant every setting: List<Column> {
      obeys(setting, held)
        == (obeys(setting, columns) and every input: Line {
          if input < index and wanted.is_bystander(before, input) {
            keeps_route(setting, columns, input)
          }
        })
    }

    if wanted.output_of[index] is some(output) and before.output_of[index] == output {
      hold_route(edit held, Line(index))
    }
  }

  held
}

// The newcomers are steered two at a time, and then held. So nothing is missed for a call or a
// trade, but in a larger request the first streams may take paths that the later ones needed.
fn by_clear_paths(columns: [Column], take held: List<Column>, newcomers: [Stream]) -> Routing? {
  proved require is_network(columns)
  proved require every setting: List<Column> {
    if obeys(setting, held) { obeys(setting, columns) }
  }

  claim if result is some(routing) {
    obeys(routing.columns, old held)
      and (every stream in newcomers { stream.arrives(routing.columns) })
      and all_follow(routing.columns, columns)
      and are_flipped_by(routing.columns, columns, routing.chains)
  }

  claim every setting: List<Column> {
    if newcomers.size <= 2
        and obeys(setting, old held)
        and (every stream in newcomers { stream.arrives(setting) }) {
      result is not none
    }
  }

  for pair in 0..newcomers.size.ceil_div(2) {
    invariant pair > 0 or identical(held, old held)
    invariant every setting: List<Column> {
      if obeys(setting, held) {
        obeys(setting, old held)
          and every at, stream in newcomers { at >= 2 * pair or stream.arrives(setting) }
      }
    }

    (a, b) = (newcomers[2 * pair], newcomers[min(2 * pair + 1, newcomers.size - 1)])
    if not lay_paths(edit held, a, b) { return none }
  }

  prove obeys(held, held)
  routing = flipped_to_match(columns, held)
  routing
}

// Steers two streams, and holds their routes.
fn lay_paths(edit held: List<Column>, a: Stream, b: Stream) -> Bool {
  claim every setting: List<Column> {
    if obeys(setting, old held) and a.arrives(setting) and b.arrives(setting) { result }
  }

  claim every setting: List<Column> {
    if result and obeys(setting, held) {
      obeys(setting, old held) and a.arrives(setting) and b.arrives(setting)
    }
  }

  if not clear_path.steer(edit held, a, b) { return false }
  spec steered = held
  hold_route(edit held, a.line)
  spec half_held = held
  hold_route(edit held, b.line)
  prove every setting: List<Column> {
    if obeys(setting, held) {
      obeys(setting, old held) and a.arrives(setting) and b.arrives(setting)
    }
  } by {
    hold.jams_change_no_route(half_held, steered, setting, b.line)
    hold.kept_route_ends_alike(setting, steered, a.line)
  }

  true
}

// No flip puts another stream in conflict, so each is a chain by itself.
fn flipped_to_match(columns: [Column], setting: [Column]) -> Routing {
  proved require is_network(columns) and obeys(setting, columns)
  claim are_set_alike(result.columns, setting) and all_follow(result.columns, columns)
  claim are_flipped_by(result.columns, columns, result.chains)

  var routing = Routing { columns, chains: [] }
  for at, column in setting {
    invariant all_follow(routing.columns, columns)
      and are_flipped_by(routing.columns, columns, routing.chains)
    invariant are_set_alike(routing.columns[..at], setting[..at])

    for index in 0..max_lines {
      invariant all_follow(routing.columns, columns)
        and are_flipped_by(routing.columns, columns, routing.chains)
      invariant are_set_alike(routing.columns[..at], setting[..at])
      invariant every line: Line {
        line >= index or routing.columns[at].is_crossed(line) == column.is_crossed(line)
      }

      line = Line(index)
      if routing.columns[at].is_crossed(line) != column.is_crossed(line) {
        routing.flip(at, line, proof_only(columns))
      }
    }
  }

  routing
}

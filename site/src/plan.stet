// A setting for every switch on the board, together with the pairing that it carries.
import ./chain { Chain }
import ./column { Column, Line, exit, first_lines, max_lines, routes_stay_apart }
import ./hold { keeps_route, obeys }
import ./pairing { Pairing }
import ./reroute { has_room, reroute, spares }
import ./restore { are_restored, is_route_open, restore_switches }
import ./router { all_follow, are_flipped_by, are_undamaged, carries, is_network }

// A board has 2 to the power of its depth lines.
pub type Depth = Int where 1 <= it <= 8

pub fn line_count(depth: Depth) -> Int { 1 << depth }

pub fn column_count(depth: Depth) -> Int { 2 * depth - 1 }

// The pairing uses only the inputs and outputs that a board of this depth has.
pub fn fits(pairing: Pairing, depth: Depth) -> Bool {
  every input, wanted in pairing.output_of {
    wanted is none or (wanted is some(output) and max(input, output) < line_count(depth))
  }
}

pub type Plan {
  pub readonly depth: Depth,
  pub readonly columns: List<Column>,
  pub readonly pairing: Pairing,
}
  claim @columns.size == column_count(@depth) and is_network(@columns) and @columns[0].level == 0
  claim fits(@pairing, @depth)
  // Every stream's route ends at its own output.
  claim carries(@columns, @pairing)
  // Every jam is on the board, where it can be seen and repaired.
  claim every column in @columns {
    every line: Line { line < line_count(@depth) or not column.is_jammed(line) }
  }

// An undamaged board with no streams.
pub fn Plan.new(depth: Depth) -> Plan {
  claim result.depth == depth and are_undamaged(result.columns)

  last = column_count(depth) - 1
  columns = List.filled_by(last + 1, at => Column.new(min(at, last - at)))
  Plan { depth, columns, pairing: Pairing() }
}

// Changes to another pairing, and returns the chains of flips that made room for it.
pub fn Plan.rearrange(edit self, wanted: Pairing) -> List<Chain> {
  proved require fits(wanted, @depth)

  // Any pairing is accepted on an undamaged board.
  claim terminates
  claim never panics except ["deep recursion"]
  claim if are_undamaged(old @columns) { succeeds }
  claim if succeeds { identical(@pairing, wanted) } else { identical(self, old self) }

  // So is one that the switches already carry, whatever the jams.
  claim if carries(old @columns, wanted) { succeeds }

  // No jammed switch ever moves.
  claim @depth == old @depth and all_follow(@columns, old @columns)

  // If there's room for a call or a trade, it's accepted, and no other stream is moved.
  claim if wanted.is_one_call_from(old @pairing) and has_room(old @columns, old @pairing, wanted) {
    succeeds and spares(@columns, old @columns, old @pairing, wanted)
  }

  // The chains are the flips that were made.
  claim if succeeds { are_flipped_by(@columns, old @columns, result) }

  routing = reroute(@columns, @pairing, wanted)
  (@columns, @pairing) = (routing.columns, wanted)
  routing.chains
}

// With the switches set like this, each of the plan's streams takes the very wires that it has.
pub spec fn Plan.is_routed_alike_by(self, setting: [Column]) -> Bool {
  every input: Line {
    if @pairing.output_of[input] is not none { keeps_route(setting, @columns, input) }
  }
}

// It has just the earlier plan's streams, on their routes. Even the switches that none of them uses
// are as they were, unless they're jammed.
pub spec fn Plan.is_back_at(self, earlier: Plan) -> Bool {
  identical(@pairing, earlier.pairing)
    and earlier.is_routed_alike_by(@columns)
    and are_restored(@columns, earlier.columns)
}

// Some setting that the jams allow has the earlier plan's streams on their routes.
pub spec fn Plan.has_way_back_to(self, earlier: Plan) -> Bool {
  any setting: List<Column> {
    obeys(setting, @columns) and earlier.is_routed_alike_by(setting)
  }
}

pub fn Plan.can_return_to(self, earlier: Plan) -> Bool {
  proved require earlier.depth == @depth
  claim if @has_way_back_to(earlier) { result }
  claim every setting: List<Column> {
    if result and all_follow(setting, @columns) and are_restored(setting, earlier.columns) {
      earlier.is_routed_alike_by(setting)
    }
  }

  every input, output in earlier.pairing.output_of {
    output is none or is_route_open(@columns, earlier.columns, Line(input))
  }
}

// Goes back to an earlier plan's streams and switches, but keeps its own jams.
pub fn Plan.return_to(edit self, earlier: Plan) {
  proved require earlier.depth == @depth and @can_return_to(earlier)
  claim @is_back_at(earlier)
  claim @depth == old @depth and all_follow(@columns, old @columns)

  restore_switches(edit @columns, earlier.columns)
  prove earlier.is_routed_alike_by(@columns)
  prove every input: Line {
    if keeps_route(@columns, earlier.columns, input) {
      exit(@columns, input) == exit(earlier.columns, input)
    }
  } by {
    hold.kept_route_ends_alike(@columns, earlier.columns, input)
  }

  @pairing = earlier.pairing
}

// The same inputs, each with the output that its wire leads to as the switches stand.
pub fn Plan.as_wired(self, wanted: Pairing) -> Pairing {
  claim succeeds and result.has_inputs_of(wanted) and carries(@columns, result)

  var wired = Pairing()
  for index in 0..max_lines {
    invariant every input: Line {
      is_done = input < index and wanted.output_of[input] is not none
      wired.output_of[input] == if is_done { some(exit(@columns, input)) } else { none }
    }

    input = Line(index)
    if wanted.output_of[input] is none { continue }
    output = end_of_wire(@columns, input)
    prove every other: Line { other == input or exit(@columns, other) != output } by {
      if other != input { routes_stay_apart(@columns, other, input) }
    }

    wired.connect(input, output)
  }

  wired
}

pub fn end_of_wire(columns: [Column], input: Line) -> Line {
  claim result == exit(columns, input)

  var line = input
  for at, column in columns {
    invariant exit(columns[at..], line) == exit(columns, input)

    line = column.pass(line)
  }

  line
}

// A switch is named by its column, and by one of its two lines.
pub data SwitchId { column: Size, line: Line }

pub spec fn Plan.is_same_switch(self, a: SwitchId, b: SwitchId) -> Bool {
  a.column == b.column < @columns.size
    and (a.line == b.line or a.line == @columns[a.column].twin(b.line))
}

// The pairing is the same, and every switch is set as it was, even one that's on no route.
pub spec fn Plan.is_same_but_for_jams(self, earlier: Plan) -> Bool {
  @depth == earlier.depth
    and identical(@pairing, earlier.pairing)
    and every at, column in @columns {
      every line: Line {
        column.is_crossed(line) == earlier.columns[at].is_crossed(line)
      }
    }
}

// A jam alone makes no difference.
pub fn Plan.differs_from(self, earlier: Plan) -> Bool {
  proved require earlier.depth == @depth
  claim result != @is_same_but_for_jams(earlier)

  @pairing != earlier.pairing or any at, column in @columns {
    any index in 0..max_lines {
      column.is_crossed(Line(index)) != earlier.columns[at].is_crossed(Line(index))
    }
  }
}

// This switch has been jammed or freed, and nothing else has changed.
pub spec fn Plan.has_one_jam_set(self, earlier: Plan, switch: SwitchId, is_jammed: Bool) -> Bool {
  @is_same_but_for_jams(earlier) and every at, column in @columns {
    every line: Line {
      is_that_one = @is_same_switch(SwitchId { column: at, line }, switch)
      column.is_jammed(line)
        == if is_that_one { is_jammed } else { earlier.columns[at].is_jammed(line) }
    }
  }
}

// Jams a switch where it's planned to stand, or frees it.
pub fn Plan.set_jammed(edit self, column: Size, line: Line, is_jammed: Bool) {
  require column < @columns.size and line < line_count(@depth)
  claim @has_one_jam_set(old self, SwitchId { column, line }, is_jammed)

  @columns[column].set_jammed(line, is_jammed)
}

// Each is named by its lower-numbered line.
pub fn Plan.jams(self) -> List<SwitchId> {
  claim every jam in result {
    jam.column < @columns.size and @columns[jam.column].is_jammed(jam.line)
  }

  claim every at, column in @columns { has_jams_of(result, column, at) }

  var jams = List<SwitchId>()
  for at, column in @columns { jams += jams_in(column, at, @depth) }

  jams
}

fn jams_in(column: Column, at: Size, depth: Depth) -> List<SwitchId> {
  proved require every line: Line { line < line_count(depth) or not column.is_jammed(line) }
  claim has_jams_of(result, column, at)

  lines = column.switches(line_count(depth)).filter(line => column.is_jammed(line))
  prove every line: Line {
    if column.is_jammed(line) { lines.has(column.switch_of(line)) }
  } by {
    prove first_lines(line_count(depth))[column.switch_of(line)] == column.switch_of(line)
  }

  lines.map(line => SwitchId { column: at, line })
}

// The list has every jam in this column.
pub spec fn has_jams_of(jams: [SwitchId], column: Column, at: Size) -> Bool {
  every line: Line {
    if column.is_jammed(line) {
      jams.has(SwitchId { column: at, line: column.switch_of(line) })
    }
  }
}

// Once the first jam on a list has been freed, the rest of the list has all that are left.
pub proof fn one_jam_fewer(plan: Plan, earlier: Plan, jams: [SwitchId]) {
  require jams.size > 0 and plan.has_one_jam_set(earlier, jams[0], false)
  require every at, column in earlier.columns { has_jams_of(jams, column, at) }
  claim every at, column in plan.columns { has_jams_of(jams[1..], column, at) }

  prove every at, column in plan.columns {
    every line: Line {
      jam = SwitchId { column: at, line: column.switch_of(line) }
      if column.is_jammed(line) { jam != jams[0] and jams.has(jam) }
    }
  } by {
    prove column.level == earlier.columns[at].level
  }
}

// The lines that a bead from this input is on: before each column, and then after the last.
pub fn Plan.route_of(self, input: Line) -> List<Line> {
  claim result.size == @columns.size + 1 and result[0] == input
  claim every at, column in @columns { result[at + 1] == column.pass(result[at]) }

  var lines: List<Line> = [input], line = input
  for column in @columns {
    line = column.pass(line)
    lines.push(line)
  }

  lines
}

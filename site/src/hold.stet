// To keep a stream where it is, the switches on its route are held, in a copy of the columns, as if
// they were jammed.
import ./column { Column, Line, exit, max_lines }

// This setting has every held switch as it's held.
pub spec fn obeys(setting: [Column], held: [Column]) -> Bool {
  setting.size == held.size and every at, column in held { obeys_column(setting[at], column) }
}

pub spec fn obeys_column(setting: Column, held: Column) -> Bool {
  setting.level == held.level and every line: Line {
    not held.is_jammed(line) or setting.is_crossed(line) == held.is_crossed(line)
  }
}

// Every switch is set the same way in both, whatever their jams.
pub spec fn are_set_alike(a: [Column], b: [Column]) -> Bool {
  a.size == b.size and every at, column in a {
    column.level == b[at].level
      and every line: Line { column.is_crossed(line) == b[at].is_crossed(line) }
  }
}

// A bead that's put on this line takes the same wires through both.
pub spec fn keeps_route(columns: [Column], earlier: [Column], line: Line) -> Bool {
  if columns.is_empty() or earlier.is_empty() { return columns.size == earlier.size }
  columns[0].pass(line) == earlier[0].pass(line)
    and keeps_route(columns[1..], earlier[1..], earlier[0].pass(line))
}

// Jams each switch on the route from this line.
pub fn hold_route(edit columns: [Column], line: Line) {
  claim are_set_alike(columns, old columns)
  claim every setting: List<Column> {
    obeys(setting, columns)
      == (obeys(setting, old columns) and keeps_route(setting, old columns, line))
  }

  jam_along(edit columns, line)
  prove every setting: List<Column> {
    obeys(setting, columns)
      == (obeys(setting, old columns) and keeps_route(setting, old columns, line))
  } by {
    holds_just_the_route(columns, old columns, line, setting)
  }
}

fn jam_along(edit columns: [Column], line: Line) {
  claim are_set_alike(columns, old columns) and is_jammed_along(columns, old columns, line)

  if columns.is_empty() { return }
  columns[0].set_jammed(line, true)
  next = columns[0].pass(line)
  jam_along(edit columns[1..], next)
}

spec fn is_jammed_along(held: [Column], earlier: [Column], line: Line) -> Bool {
  if held.is_empty() or earlier.is_empty() { return true }
  is_jammed_along(held[1..], earlier[1..], earlier[0].pass(line)) and every other: Line {
    held[0].is_jammed(other)
      == (earlier[0].is_jammed(other) or other == line or other == earlier[0].twin(line))
  }
}

proof fn holds_just_the_route(held: [Column], earlier: [Column], line: Line, setting: [Column]) {
  require are_set_alike(held, earlier) and is_jammed_along(held, earlier, line)
  claim obeys(setting, held) == (obeys(setting, earlier) and keeps_route(setting, earlier, line))

  if held.size > 0 and setting.size > 0 {
    holds_just_the_route(held[1..], earlier[1..], earlier[0].pass(line), setting[1..])
    prove obeys_column(setting[0], held[0])
      == (obeys_column(setting[0], earlier[0]) and setting[0].pass(line) == earlier[0].pass(line))
  }
}

pub proof fn kept_route_ends_alike(columns: [Column], earlier: [Column], line: Line) {
  require keeps_route(columns, earlier, line)
  claim exit(columns, line) == exit(earlier, line)

  if columns.size > 0 {
    kept_route_ends_alike(columns[1..], earlier[1..], earlier[0].pass(line))
  }
}

pub proof fn alike_settings_end_alike(a: [Column], b: [Column], line: Line) {
  require are_set_alike(a, b)
  claim exit(a, line) == exit(b, line)

  if a.size > 0 { alike_settings_end_alike(a[1..], b[1..], a[0].pass(line)) }
}

pub proof fn jams_change_no_route(a: [Column], b: [Column], setting: [Column], line: Line) {
  require are_set_alike(a, b)
  claim keeps_route(setting, a, line) == keeps_route(setting, b, line)

  if a.size > 0 and setting.size > 0 {
    jams_change_no_route(a[1..], b[1..], setting[1..], a[0].pass(line))
  }
}

pub fn leaves_alone(setting: [Column], held: [Column]) -> Bool {
  proved require setting.size == held.size
    and every at, column in held { column.level == setting[at].level }
  claim result == obeys(setting, held)

  for at, column in held {
    for index in 0..max_lines {
      line = Line(index)
      if column.is_jammed(line) and column.is_crossed(line) != setting[at].is_crossed(line) {
        return false
      }
    }
  }

  true
}

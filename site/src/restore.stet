// Puts switches back as they were, so far as the jams allow.
import ./column { Column, Line, max_lines }
import ./hold { keeps_route, obeys }
import ./router { all_follow }

// Every switch that's free to move is set as it was in the earlier columns.
pub spec fn are_restored(columns: [Column], earlier: [Column]) -> Bool {
  columns.size == earlier.size and every at, column in columns {
    every line: Line {
      column.is_jammed(line) or column.is_crossed(line) == earlier[at].is_crossed(line)
    }
  }
}

spec fn have_same_levels(columns: [Column], earlier: [Column]) -> Bool {
  columns.size == earlier.size and every at, column in columns { column.level == earlier[at].level }
}

pub fn restore_switches(edit columns: [Column], earlier: [Column]) {
  proved require have_same_levels(columns, earlier)
  claim all_follow(columns, old columns) and are_restored(columns, earlier)

  for at in 0..columns.size { restore_column(edit columns[at], earlier[at]) }
}

fn restore_column(edit column: Column, earlier: Column) {
  proved require column.level == earlier.level
  claim column.follows(old column) and every line: Line {
    column.is_jammed(line) or column.is_crossed(line) == earlier.is_crossed(line)
  }

  for index in 0..max_lines {
    line = Line(index)
    if not column.is_jammed(line) and column.is_crossed(line) != earlier.is_crossed(line) {
      column.flip(line)
    }
  }
}

// No switch on the earlier route from this line is jammed the other way.
pub fn is_route_open(columns: [Column], earlier: [Column], line: Line) -> Bool {
  proved require have_same_levels(columns, earlier)

  // It's open if any setting that the jams allow has that route, and then a restored one has it.
  claim every setting: List<Column> {
    if obeys(setting, columns) and keeps_route(setting, earlier, line) { result }
  }

  claim every setting: List<Column> {
    if result and all_follow(setting, columns) and are_restored(setting, earlier) {
      keeps_route(setting, earlier, line)
    }
  }

  column = columns.first() else return true
  (not column.is_jammed(line) or column.is_crossed(line) == earlier[0].is_crossed(line))
    and is_route_open(columns[1..], earlier[1..], earlier[0].pass(line))
}

// Puts switches back as they were, so far as the jams allow.
import ./column { Column, Line, max_lines }
import ./router { all_follow }

// Every switch that's free to move is set as it was in the earlier columns.
pub spec fn are_restored(columns: [Column], earlier: [Column]) -> Bool {
  columns.size == earlier.size and every at, column in columns {
    every line: Line {
      column.is_jammed(line) or column.is_crossed(line) == earlier[at].is_crossed(line)
    }
  }
}

pub fn restore_switches(edit columns: [Column], earlier: [Column]) {
  proved require columns.size == earlier.size
  claim all_follow(columns, old columns) and are_restored(columns, earlier)

  for at in 0..columns.size { restore_column(edit columns[at], earlier[at]) }
}

fn restore_column(edit column: Column, earlier: Column) {
  for index in 0..max_lines {
    line = Line(index)
    if not column.is_jammed(line) and column.is_crossed(line) != earlier.is_crossed(line) {
      column.flip(line)
    }
  }
}

// No switch on the earlier route from this line is jammed the other way.
pub fn is_route_open(columns: [Column], earlier: [Column], input: Line) -> Bool {
  proved require columns.size == earlier.size

  var line = input
  for at, column in columns {
    if column.is_jammed(line) and column.is_crossed(line) != earlier[at].is_crossed(line) {
      return false
    }

    line = earlier[at].pass(line)
  }

  true
}

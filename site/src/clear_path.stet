// Looks for paths that need nobody to make way. The switches that other streams are using have been
// held, as if they were jammed, so a clear path is one that flips no jammed switch.
import ./column { Column, Line, exit, max_lines }
import ./router { all_follow }

// A stream that's come as far as this line.
pub data Stream { line: Line, output: Line }

// For each column, and then for the outputs, the lines from which a clear path leads to one output.
type Signpost = [Bool; max_lines]

// Sets the switches so that both streams reach their outputs. To find a path for one, pass it twice.
pub fn steer(edit columns: [Column], a: Stream, b: Stream) -> Bool {
  (to_a, to_b) = (signposts(columns, a.output), signposts(columns, b.output))
  steer_from(edit columns, a, b, to_a, to_b)
}

// They're worked out backward from the output. With them, a stream never tries a dead end unless the
// other stream is what blocks it.
fn signposts(columns: [Column], output: Line) -> List<Signpost> {
  var posts = List.filled(columns.size + 1, [false; max_lines])
  posts[columns.size][output] = true
  for at, column in reverse columns {
    for index in 0..max_lines {
      line = Line(index)
      posts[at][line] = posts[at + 1][column.pass(line)]
        or (not column.is_jammed(line) and posts[at + 1][column.pass(column.twin(line))])
    }
  }

  posts
}

fn steer_from(edit columns: [Column], a: Stream, b: Stream, to_a: [Signpost], to_b: [Signpost]) -> Bool {
  if not (to_a[0][a.line] and to_b[0][b.line]) { return false }
  if columns.is_empty() { return true }

  for flips_a in [false, true] {
    for flips_b in [false, true] {
      if not can_flip(columns[0], a, b, flips_a, flips_b) { continue }
      (next_a, next_b) = (a.past(columns[0], flips_a), b.past(columns[0], flips_b))
      if steer_from(edit columns[1..], next_a, next_b, to_a[1..], to_b[1..]) {
        if columns[0].pass(a.line) != next_a.line { columns[0].flip(a.line) }
        if columns[0].pass(b.line) != next_b.line { columns[0].flip(b.line) }
        return true
      }
    }
  }

  false
}

// Neither flip is of a jammed switch, and streams that share a switch agree on it.
fn can_flip(column: Column, a: Stream, b: Stream, flips_a: Bool, flips_b: Bool) -> Bool {
  not (flips_a and column.is_jammed(a.line))
    and not (flips_b and column.is_jammed(b.line))
    and (flips_a == flips_b or column.switch_of(a.line) != column.switch_of(b.line))
}

fn Stream.past(self, column: Column, is_flipped: Bool) -> Stream {
  Stream { ..self, line: column.pass(if is_flipped { column.twin(@line) } else { @line }) }
}

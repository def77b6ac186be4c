// Looks for paths that need nobody to make way. The switches that other streams are using have been
// held, as if they were jammed, so a clear path is one that flips no jammed switch.
import ./column { Column, Line, exit, max_lines }
import ./hold { obeys }
import ./router { all_follow }

// A stream that's come as far as this line.
pub data Stream { line: Line, output: Line }

pub spec fn Stream.arrives(self, columns: [Column]) -> Bool { exit(columns, @line) == @output }

// For each column, and then for the outputs, the lines from which a clear path leads to one output.
type Signpost = [Bool; max_lines]

// Whether to flip each stream's switch. Leaving them alone is tried first.
const choices = [(false, false), (true, false), (false, true), (true, true)]

// Sets the switches so that both streams reach their outputs. To find a path for one, pass it
// twice.
pub fn steer(edit columns: [Column], a: Stream, b: Stream) -> Bool {
  claim all_follow(columns, old columns)
  claim if result { a.arrives(columns) and b.arrives(columns) }

  // It only gives up if there's no way.
  claim every setting: List<Column> {
    if obeys(setting, old columns) and a.arrives(setting) and b.arrives(setting) { result }
  }

  prove every setting: List<Column> {
    if obeys(setting, columns) and a.arrives(setting) and b.arrives(setting) {
      can_steer(columns, a, b)
    }
  } by {
    any_way_is_tried(columns, a, b, setting)
  }

  (to_a, to_b) = (signposts(columns, a.output), signposts(columns, b.output))
  steer_from(edit columns, a, b, to_a, to_b)
}

// They're worked out backward from the output. With them, a stream never tries a dead end unless
// the other stream is what blocks it.
fn signposts(columns: [Column], output: Line) -> List<Signpost> {
  claim point_to(result, columns, output)

  var posts = List.filled(columns.size + 1, [false; max_lines])
  posts[columns.size][output] = true
  for at, column in reverse columns { posts[at] = signpost_before(column, posts[at + 1]) }

  posts
}

fn signpost_before(column: Column, next: Signpost) -> Signpost {
  claim leads_on(result, column, next)

  var post = [false; max_lines]
  for index in 0..max_lines {
    line = Line(index)
    post[line] = next[column.pass(line)]
      or (not column.is_jammed(line) and next[column.pass(column.twin(line))])
  }

  post
}

// No line that leads to the output is left out, and the last signpost has the output alone.
spec fn point_to(posts: [Signpost], columns: [Column], output: Line) -> Bool {
  posts.size == columns.size + 1
    and (every line: Line { posts[columns.size][line] == (line == output) })
    and every at, column in columns { leads_on(posts[at], column, posts[at + 1]) }
}

spec fn leads_on(post: Signpost, column: Column, next: Signpost) -> Bool {
  every line: Line {
    post[line]
      == (next[column.pass(line)]
        or (not column.is_jammed(line) and next[column.pass(column.twin(line))]))
  }
}

fn steer_from(
  edit columns: [Column],
  a: Stream,
  b: Stream,
  to_a: [Signpost],
  to_b: [Signpost],
) -> Bool {
  proved require point_to(to_a, columns, a.output) and point_to(to_b, columns, b.output)
  claim result == can_steer(old columns, a, b)
  claim if result {
    all_follow(columns, old columns) and a.arrives(columns) and b.arrives(columns)
  } else {
    identical(columns, old columns)
  }

  decreases columns.size

  proof signposts_miss_nothing(columns, a, b, to_a, to_b)
  if not (to_a[0][a.line] and to_b[0][b.line]) { return false }
  if columns.is_empty() { return true }

  for at, (flips_a, flips_b) in choices {
    invariant identical(columns, old columns)
    invariant every (tried_a, tried_b) in choices[..at] {
      not can_steer_by(columns, a, b, tried_a, tried_b)
    }

    if not can_flip(columns[0], a, b, flips_a, flips_b) { continue }
    (next_a, next_b) = (a.past(columns[0], flips_a), b.past(columns[0], flips_b))
    if steer_from(edit columns[1..], next_a, next_b, to_a[1..], to_b[1..]) {
      make_flips(edit columns[0], a, b, flips_a, flips_b)
      return true
    }
  }

  false
}

fn make_flips(edit column: Column, a: Stream, b: Stream, flips_a: Bool, flips_b: Bool) {
  proved require can_flip(column, a, b, flips_a, flips_b)
  claim column.follows(old column)
  claim column.pass(a.line) == a.past(old column, flips_a).line
  claim column.pass(b.line) == b.past(old column, flips_b).line

  if flips_a { column.flip(a.line) }
  if flips_b and not column.is_same_switch(a.line, b.line) { column.flip(b.line) }
}

// Neither flip is of a jammed switch, and streams that share a switch agree on it.
fn can_flip(column: Column, a: Stream, b: Stream, flips_a: Bool, flips_b: Bool) -> Bool {
  not (flips_a and column.is_jammed(a.line))
    and not (flips_b and column.is_jammed(b.line))
    and (flips_a == flips_b or not column.is_same_switch(a.line, b.line))
}

fn Stream.past(self, column: Column, is_flipped: Bool) -> Stream {
  Stream { ..self, line: column.pass(if is_flipped { column.twin(@line) } else { @line }) }
}

// The same search, with no signposts.
spec fn can_steer(columns: [Column], a: Stream, b: Stream) -> Bool {
  decreases (columns.size, 1)

  if columns.is_empty() { return a.line == a.output and b.line == b.output }
  can_steer_by(columns, a, b, false, false)
    or can_steer_by(columns, a, b, true, false)
    or can_steer_by(columns, a, b, false, true)
    or can_steer_by(columns, a, b, true, true)
}

spec fn can_steer_by(
  columns: [Column],
  a: Stream,
  b: Stream,
  flips_a: Bool,
  flips_b: Bool,
) -> Bool {
  decreases (columns.size, 0)

  column = columns.first() else return false
  can_flip(column, a, b, flips_a, flips_b)
    and can_steer(columns[1..], a.past(column, flips_a), b.past(column, flips_b))
}

proof fn any_way_is_tried(columns: [Column], a: Stream, b: Stream, setting: [Column]) {
  require obeys(setting, columns) and a.arrives(setting) and b.arrives(setting)
  claim can_steer(columns, a, b)

  column = columns.first() else return
  flips_a = setting[0].is_crossed(a.line) != column.is_crossed(a.line)
  flips_b = setting[0].is_crossed(b.line) != column.is_crossed(b.line)
  prove a.past(column, flips_a).line == setting[0].pass(a.line)
  prove b.past(column, flips_b).line == setting[0].pass(b.line)
  any_way_is_tried(columns[1..], a.past(column, flips_a), b.past(column, flips_b), setting[1..])
}

proof fn signposts_miss_nothing(
  columns: [Column],
  a: Stream,
  b: Stream,
  to_a: [Signpost],
  to_b: [Signpost],
) {
  require point_to(to_a, columns, a.output) and point_to(to_b, columns, b.output)
  claim if can_steer(columns, a, b) { to_a[0][a.line] and to_b[0][b.line] }

  column = columns.first() else return
  prove every flips_a: Bool {
    every flips_b: Bool {
      if can_steer_by(columns, a, b, flips_a, flips_b) { to_a[0][a.line] and to_b[0][b.line] }
    }
  } by {
    signposts_miss_nothing(
      columns[1..],
      a.past(column, flips_a),
      b.past(column, flips_b),
      to_a[1..],
      to_b[1..],
    )
  }
}

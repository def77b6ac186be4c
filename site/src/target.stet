// What's under the pointer.
import shading { Vec2 }
import ./board { Board, slots_per_gap }
import ./column { Line, first_lines }
import ./layout { Layout, column_of_post }
import ./plan { Plan, SwitchId }
import ./stage { Stage, distance_to_segment }

// A stream is named by its input.
pub type Target = input(Line) | output(Line) | switch(SwitchId) | stream(Line)

// `slack` is how far off a thing the pointer may be.
pub fn at(point: Vec2, board: Board, stage: Stage, slack: F32) -> Target? {
  layout = stage.layout
  if not layout.top_left.y - slack <= point.y <= layout.top_left.y + layout.size.y + slack {
    return none
  }

  // On a narrow board, a jack is drawn over part of the switch beside it.
  row = row_at(point, layout)
  for post in [0, layout.last_post()] {
    if stage.outside_jack(point - layout.point(post, row)) <= 0 {
      return on_post(post, row, board.plan, layout)
    }
  }

  // A jack is small, so it takes the whole margin and most of its lead-in wire too.
  jack_reach = (layout.wire(0, 0).1.x - layout.post_x(0)) * 0.75
  if point.x < layout.post_x(0) + jack_reach { return :input(row) }
  if point.x > layout.post_x(layout.last_post()) - jack_reach { return :output(row) }

  switch_at(point, board.plan, layout, slack)
    else :stream(try stream_at(point, board, stage, slack))
}

// The nearest row, which at either edge is also the nearest line.
pub fn row_at(point: Vec2, layout: Layout) -> Line {
  Line(
    ((point.y - layout.top_left.y) / layout.row_height()).to_int_clamped(0, layout.line_count() - 1)
  )
}

// On a narrow screen two columns can be within reach, so this takes the nearer.
fn switch_at(point: Vec2, plan: Plan, layout: Layout, slack: F32) -> Target? {
  var nearest: u32? = none, least = layout.switch_reach().x + slack / 2
  for post in 1..layout.last_post() {
    distance = (point.x - layout.post_x(post)).abs()
    if distance <= least { (nearest, least) = (post, distance) }
  }

  on_post(try nearest, row_at(point, layout), plan, layout)
}

// The jack or the switch that a post has in this row.
pub fn on_post(post: u32, row: Line, plan: Plan, layout: Layout) -> Target {
  if post == 0 { return :input(row) }
  if post == layout.last_post() { return :output(row) }
  line = first_lines(layout.line_count()).first_where(line => layout.row_of(post, line) == row)
    else panic("a post has a line in every row")
  column = column_of_post(post)
  :switch(SwitchId { column, line: plan.columns[column].switch_of(line) })
}

// This goes by the beads, as the picture does, since the plan can be many seconds ahead of them.
fn stream_at(point: Vec2, board: Board, stage: Stage, slack: F32) -> Line? {
  layout = stage.layout
  var post: u32 = 0
  while post + 1 < layout.last_post() and layout.post_x(post + 1) < point.x { post += 1 }

  // All the wires in a gap start and end abreast, so any of them gives the slot.
  (start, end) = layout.wire(post, 0)
  rank = stage.rank_on_wire(point, start, end)
  slot = Int(post) * slots_per_gap + rank

  var nearest: Line? = none, least = slack
  for bead in board.slots[slot].rank.beads {
    line = if rank == slots_per_gap { board.line_before(slot, bead) } else { bead.line }
    (from, to) = layout.wire(post, line)
    distance = distance_to_segment(point, from, to)
    if distance < least { (nearest, least) = (bead.input, distance) }
  }

  nearest
}

// The input whose route this is part of.
pub fn Target.input_in(self, plan: Plan) -> Line? {
  match self {
    :input(line) | :stream(line) => line
    :output(line) => plan.pairing.input_of[line]
    :switch(_) => none
  }
}

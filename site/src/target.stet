// What's under the pointer.
import shading { Vec2 }
import ./column { Line }
import ./layout { Layout }
import ./plan { Plan, SwitchId, line_count }
import ./stage { distance_to_segment }

// A stream is named by its input.
pub type Target = input(Line) | output(Line) | switch(SwitchId) | stream(Line)

// `slack` is how far off a thing the pointer may be.
pub fn at(point: Vec2, plan: Plan, layout: Layout, slack: F32) -> Target? {
  if not layout.top_left.y - slack <= point.y <= layout.top_left.y + layout.size.y + slack {
    return none
  }

  // A jack is small, so it takes the whole margin and most of its lead-in wire too.
  jack_reach = (layout.wire(0, 0).1.x - layout.post_x(0)) * 0.75
  if point.x < layout.post_x(0) + jack_reach { return :input(row_at(point, layout)) }
  if point.x > layout.post_x(layout.last_post()) - jack_reach {
    return :output(row_at(point, layout))
  }

  switch_at(point, plan, layout, slack) else :stream(try stream_at(point, plan, layout, slack))
}

// The nearest row, which at either edge is also the nearest line.
pub fn row_at(point: Vec2, layout: Layout) -> Line {
  Line(
    ((point.y - layout.top_left.y) / layout.row_height()).to_int_clamped(0, layout.line_count() - 1)
  )
}

fn switch_at(point: Vec2, plan: Plan, layout: Layout, slack: F32) -> Target? {
  row = row_at(point, layout)
  for at, column in plan.columns {
    post = u32(at + 1)
    if (point.x - layout.post_x(post)).abs() > layout.switch_reach().x + slack / 2 { continue }
    for line in 0..layout.line_count() {
      if layout.row_of(post, line) == row {
        return :switch(SwitchId { column: at, line: column.switch_of(Line(line)) })
      }
    }
  }

  none
}

fn stream_at(point: Vec2, plan: Plan, layout: Layout, slack: F32) -> Line? {
  var post: u32 = 0
  while post + 1 < layout.last_post() and layout.post_x(post + 1) < point.x { post += 1 }

  var nearest: Line? = none, least = slack
  for input in 0..line_count(plan.depth) {
    if plan.pairing.output_of[input] is none { continue }
    (from, to) = layout.wire(post, plan.route_of(Line(input))[post])
    distance = distance_to_segment(point, from, to)
    if distance < least { (nearest, least) = (Line(input), distance) }
  }

  nearest
}

// The input whose route this is part of.
pub fn Target.input_in(self, plan: Plan) -> Line? {
  match self {
    :input(line) | :stream(line) => line
    :output(line) => plan.pairing.input_of[line]
    :switch(_) => none
  }
}

// The marks that point out one step of an explanation. A switch can be only a few pixels high, so
// each has a least size on the screen.
import shading { clamp, rgb, vec2, white }
import ./column { Line }
import ./layout { Layout, post_of_column }
import ./marks { Mark }
import ./spark { gold }
import ./step { Step }
import ./tartan

// A brighter ring's halo would make a straight switch look like brass.
const ring_color = gold * 0.5

const upper_color = rgb(0.03, 0.3, 0.6)
const lower_color = rgb(0.5, 0.08, 0.45)

// These are on the screen. A step's two streams may share a color, so their widths differ.
const route_widths: [F32; 2] = [3, 1.7]
pub const least_ring_radius: F32 = 13
const least_half_height: F32 = 11

// More broken streams than this would hide the middle column under crosses of the usual size.
const most_with_large_crosses = 8

pub fn over_board(step: Step, layout: Layout, zoom: F32) -> List<Mark> {
  var shown = halves(step, layout, zoom).map(half => edge_of(half, zoom))
  for at, input in step.numbered() { shown += route(step, input, route_widths[at], layout) }
  shown + loose_ends(step, layout, zoom) + chain(step, layout) + ring(step, layout, zoom)
}

// A thin half is mostly covered by wires and switches, so it needs a stronger shade.
pub fn under_board(step: Step, layout: Layout, zoom: F32) -> List<Mark> {
  halves(step, layout, zoom).map(half => {
    strength = clamp(4 / ((half.to.y - half.from.y) * zoom), 0.035, 0.25)
    Mark { ..half, color: half.color * strength }
  })
}

// It's just inside, so that the two halves' edges don't run together.
fn edge_of(half: Mark, zoom: F32) -> Mark {
  inset = 2.5 / zoom
  Mark {
    ..half,
    from: half.from + inset,
    to: half.to - inset,
    width: 1.2,
    shape: :outline,
    margin: inset * 0.7,
  }
}

fn route(step: Step, input: Line, width: F32, layout: Layout) -> List<Mark> {
  (lines, color) = (step.route_of(input), tartan.color_of(input, step.depth) * 1.5 + white * 0.05)
  if not step.broken().has(input) { return marks.along_route(layout, lines, width, color) }
  marks.along_route(layout, lines[..step.depth], width, color)
    + marks.along_route(layout, lines[step.depth..], width, color, first_post: layout.depth)
}

// Each part of a broken stream ends in a cross, at its own side of the middle column.
fn loose_ends(step: Step, layout: Layout, zoom: F32) -> List<Mark> {
  (broken, numbered) = (step.broken(), step.numbered())
  var shown = List<Mark>()
  for input in broken {
    is_large = broken.size <= most_with_large_crosses or numbered.has(input)
    reach = clamp(layout.row_height() * zoom * 0.35, if is_large { 4 } else { 1.5 }, 7)
    color = tartan.color_of(input, step.depth) * 0.6 + white * (if is_large { 0.9 } else { 0.3 })
    lines = step.route_of(input)
    from_input = layout.wire(layout.depth - 1, lines[step.depth - 1]).1
    from_output = layout.wire(layout.depth, lines[step.depth]).0
    for end in [from_input, from_output] {
      for arm in [vec2(reach, reach) / zoom, vec2(reach, -reach) / zoom] {
        shown.push(Mark { from: end - arm, to: end + arm, width: reach * 0.35, color })
      }
    }
  }

  shown
}

// A chain can be hundreds of flips long, so the earlier ones are fainter.
fn chain(step: Step, layout: Layout) -> List<Mark> {
  centers = step.chain.map(flip => layout.center_of(flip.switch()))
  var shown = List<Mark>()
  for at in 1..centers.size {
    (earlier, color) = (step.chain[at - 1], gold * max(0.25 / F32(centers.size - at), 0.07))
    shown.push(marks.around_switch(layout, earlier.switch(), color))
    shown.push(Mark { from: centers[at - 1], to: centers[at], width: 1.6, color, shape: :dashes })
  }

  shown
}

fn ring(step: Step, layout: Layout, zoom: F32) -> List<Mark> {
  flip = step.flip() else return []
  snug = Mark { ..marks.around_switch(layout, flip.switch(), ring_color), width: 3.5 }
  if layout.switch_reach().length() * zoom > least_ring_radius * 0.8 { return [snug] }
  center = layout.center_of(flip.switch())
  [Mark { ..marks.ring(center, least_ring_radius / zoom, ring_color), width: 2.5 }]
}

// The two smaller boards between the step's column and its mirror, if its words
// speak of halves.
fn halves(step: Step, layout: Layout, zoom: F32) -> List<Mark> {
  flip = step.flip() else return []
  if flip.cause is not :conflict | :second_try { return [] }
  level = flip.level(step.depth)
  left_post = post_of_column(level)
  right_post = layout.last_post() - left_post
  (left, right) = (layout.wire(left_post, 0).0.x, layout.wire(right_post - 1, 0).1.x)

  // A half has a row for each of the switches that lead into it.
  rows = layout.line_count() >> (level + 1)
  border =
    layout.top_left.y + F32((flip.row(step.depth) / rows * 2 + 1) * rows) * layout.row_height()
  height = max(F32(rows) * layout.row_height(), least_half_height / zoom)
  [(border - height, upper_color), (border, lower_color)].map(((top, color)) => Mark {
    from: vec2(left, top),
    to: vec2(right, top + height),
    width: 0,
    color,
    shape: :box,
  })
}

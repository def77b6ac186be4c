// Where the numbers of a step's streams go: at their inputs, at their outputs and beside the
// switch.
import shading { Vec2, vec2 }
import ./column { Line }
import ./flip { Flip }
import ./layout { Layout, post_of_column }
import ./spotlight { least_ring_radius }
import ./step { Step }
import ./viewport { Viewport }

// Half the width and half the height of a tag, as style.css has them.
const reach = vec2(12, 7.5)
const gap: F32 = 4

// It has the number of `line`, in the color of the stream from `input`. `center` is on the screen.
pub data Tag { center: Vec2, line: Line, input: Line }

pub fn all(step: Step, layout: Layout, viewport: Viewport) -> List<Tag> {
  inputs = step.numbered()
  past_jack = vec2(layout.jack_reach().x * F32(viewport.zoom()) + reach.x + 1, 0)
  at_inputs = inputs.map(input => Tag {
    center: viewport.to_screen(layout.point(0, input)) - past_jack,
    line: input,
    input,
  })

  at_outputs = inputs.map(input => Tag {
    center: viewport.to_screen(layout.point(layout.last_post(), step.output_of(input))) + past_jack,
    line: step.output_of(input),
    input,
  })

  at_edges = arranged(at_inputs, layout, viewport) + arranged(at_outputs, layout, viewport)
  flip = step.flip() else return at_edges
  at_switch = inputs.map(input => beside_switch(step, flip, input, layout, viewport))

  // One that has been pushed in from the side of the view may have come over the switch.
  center = viewport.to_screen(layout.center_of(flip.switch()))
  clearance = layout.switch_reach() * F32(viewport.zoom()) + reach
  (at_edges + arranged(at_switch, layout, viewport)).filter(
    tag => (tag.center.x - center.x).abs() >= clearance.x
      or (tag.center.y - center.y).abs() >= clearance.y
  )
}

// It's on the outer side, away from the halves, unless the jacks are there.
fn beside_switch(step: Step, flip: Flip, input: Line, layout: Layout, viewport: Viewport) -> Tag {
  is_on_right = (flip.column >= step.depth) != (flip.level(step.depth) == 0)
  line = step.route_of(input)[if is_on_right { flip.column + 1 } else { flip.column }]
  across =
    max(layout.switch_reach().x * F32(viewport.zoom()) + gap, least_ring_radius) + gap + reach.x
  offset = vec2(if is_on_right { across } else { -across }, 0)
  on_switch = layout.point(post_of_column(flip.column), line)
  Tag { center: viewport.to_screen(on_switch) + offset, line: input, input }
}

// Of one or two tags in a column, those that reach into the view are moved apart, and wholly
// inside.
fn arranged(tags: [Tag], layout: Layout, viewport: Viewport) -> List<Tag> {
  var kept = tags.filter(tag => tag.center.max(reach * -1).min(viewport.size + reach) == tag.center)
  if kept.size == 2 {
    if kept[0].center.y > kept[1].center.y { kept.swap(0, 1) }
    overlap = max(2 * reach.y - (kept[1].center.y - kept[0].center.y), 0)
    kept[0].center.y -= overlap / 2
    kept[1].center.y += overlap / 2
  }

  // The edges' names are above the board's top.
  top = max(viewport.to_screen(layout.top_left).y, 0)
  count = kept.size
  for at, edit tag in kept {
    (above, below) = (F32(at) * 2 * reach.y, F32(count - 1 - at) * 2 * reach.y)
    tag.center =
      tag.center.max(reach + vec2(0, top + above)).min(viewport.size - reach - vec2(0, below))
  }

  kept
}

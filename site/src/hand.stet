// What the pointer is doing, and how that's shown on the board.
import shading { Rgb, vec2, white }
import ./board { Board, slots_per_gap }
import ./column { Line }
import ./drag { Drag }
import ./layout { Layout }
import ./marks { Mark }
import ./plan { Plan, line_count }
import ./spark { Spark }
import ./target { Target }
import ./tartan

const cable_pieces = 24

pub type Hand = away | over(Target) | dragging(Drag)

pub fn Hand.marks(self, board: Board, layout: Layout) -> List<Mark> {
  plan = board.plan
  match self {
    :away => []
    :over(:switch(_)) => @ring(layout)
    :over(:output(line)) if plan.pairing.input_of[line] is none => @ring(layout)
    :over(:stream(input)) => thread(input, board, layout)
    :over(target) => highlight(target.input_in(plan) else return [], plan, layout)
    :dragging(drag) => preview(drag, plan, layout)
  }
}

// Just a ring round the jack or the switch that it's over, which says nothing of the real board.
pub fn Hand.ring(self, layout: Layout) -> List<Mark> {
  match self {
    :over(:input(line)) => [marks.around_jack(layout, 0, line, white)]
    :over(:output(line)) => [marks.around_jack(layout, layout.last_post(), line, white)]
    :over(:switch(switch)) => [marks.around_switch(layout, switch, white)]
    else => []
  }
}

// The routes that a drop would make, or else a loose cable if it would make none.
fn preview(drag: Drag, plan: Plan, layout: Layout) -> List<Mark> {
  trial = drag.aim?.trial else return loose_cable(drag, plan, layout)
  var shown = List<Mark>()
  for input in trial.change.disturbed {
    shown += marks.along_route(
      layout,
      trial.plan.route_of(input),
      1.5,
      tartan.color_of(input, plan.depth) * 0.9,
    )
  }

  for input in trial.change.redirected { shown += highlight(input, trial.plan, layout) }
  shown + Spark.new(trial.change.chains, plan.depth).outline(layout)
}

// It sags from the input to the pointer, and the outputs that are free are lit to receive it.
fn loose_cable(drag: Drag, plan: Plan, layout: Layout) -> List<Mark> {
  (start, color) = (layout.point(0, drag.input), lit_color(drag.input, plan))
  sag = vec2(0, (drag.at - start).length() * 0.12)
  points = List.filled_by(cable_pieces + 1, piece => {
    along = F32(piece) / cable_pieces
    start.mix(drag.at, along) + sag * (4 * along * (1 - along))
  })

  var shown = List.filled_by(cable_pieces, piece => Mark {
    from: points[piece],
    to: points[piece + 1],
    width: 3.5,
    color,
  })

  shown += [marks.around_jack(layout, 0, drag.input, color), marks.ring(drag.at, 7, color)]
  for output in plan.pairing.free_outputs(line_count(plan.depth)) {
    beside = layout.point(layout.last_post(), output) + vec2(layout.jack_reach().x + 6, 0)
    shown.push(Mark { from: beside, to: beside + vec2(9, 0), width: 2, color: white })
  }

  shown
}

// An input's jack, and its route and its output if it has them.
fn highlight(input: Line, plan: Plan, layout: Layout) -> List<Mark> {
  color = lit_color(input, plan)
  at_input = marks.around_jack(layout, 0, input, color)
  output = plan.pairing.output_of[input] else return [at_input]
  marks.along_route(layout, plan.route_of(input), 3, color)
    + [at_input, marks.around_jack(layout, layout.last_post(), output, color)]
}

// The wires that a stream's beads are on now. They're its planned route, once it has had no change
// for as long as a bead takes to cross.
fn thread(input: Line, board: Board, layout: Layout) -> List<Mark> {
  color = lit_color(input, board.plan)
  var shown: List<Mark> = [marks.around_jack(layout, 0, input, color)]
  for at, slot in board.slots {
    bead = slot.rank.bead_from(input) else continue
    post = u32(at / slots_per_gap)
    if post > 0 and at % slots_per_gap == 0 {
      is_out = post == layout.last_post()
      lines: List<Line> = if is_out {
        [bead.line]
      } else {
        [board.line_before(at, bead), bead.line]
      }

      shown += marks.along_route(layout, lines, 3, color, first_post: post - 1)
      if is_out {
        shown.push(marks.around_jack(layout, post, bead.line, color))
      }
    } else {
      shown += marks.along_route(layout, [bead.line], 3, color, first_post: post)
    }
  }

  shown
}

fn lit_color(input: Line, plan: Plan) -> Rgb {
  tartan.color_of(input, plan.depth) * 2.6 + white * 0.45
}

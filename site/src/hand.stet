// What the pointer is doing, and how that's shown on the board.
import shading { Rgb, Vec2, white }
import ./column { Line }
import ./layout { Layout }
import ./marks { Mark }
import ./plan { Plan }
import ./target { Target }
import ./tartan

pub type Hand = away | over(Target)

pub fn Hand.marks(self, plan: Plan, layout: Layout) -> List<Mark> {
  match self {
    :away => []
    :over(:switch(column, line)) => [marks.around_switch(layout, u32(column + 1), line, white)]
    :over(:output(line)) if plan.pairing.input_of[line] is none => [
      marks.around_jack(layout, layout.last_post(), line, white),
    ]
    :over(target) => highlight(target.input_in(plan) else return [], plan, layout)
  }
}

// An input's jack, and its route and its output if it has them.
fn highlight(input: Line, plan: Plan, layout: Layout) -> List<Mark> {
  color = lit_color(input, plan)
  at_input = marks.around_jack(layout, 0, input, color)
  output = plan.pairing.output_of[input] else return [at_input]
  marks.along_route(layout, plan.route_of(input), 3, color)
    + [at_input, marks.around_jack(layout, layout.last_post(), output, color)]
}

fn lit_color(input: Line, plan: Plan) -> Rgb {
  tartan.color_of(input, plan.depth) * 2.6 + white * 0.45
}

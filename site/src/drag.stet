// An input that's being dragged toward an output.
import shading { Vec2 }
import ./change { Change }
import ./column { Line }
import ./layout { Layout }
import ./plan { Plan, fits, line_count }
import ./target

// A drag aims at an output once it's this far across the board. Short of that, it does nothing.
const aiming_from: F32 = 0.66

pub data Drag { input: Line, at: Vec2, aim: Aim? = none }

// `trial` is none if the request would be refused.
pub data Aim { output: Line, trial: Trial? }

// What the board would become.
pub data Trial { plan: Plan, change: Change }

pub fn Drag.move_to(edit self, at: Vec2, plan: Plan, layout: Layout) {
  @at = at
  if at.x < layout.top_left.x + layout.size.x * aiming_from {
    @aim = none
    return
  }

  output = output_near(target.row_at(at, layout), @input, plan)
  if @aim?.output != output { @aim = Aim { output, trial: trial(plan, @input, output) } }
}

// A busy input can trade outputs with another. An idle one has none to offer, so it's steered to
// the nearest that's free, and nobody is cut off.
fn output_near(row: Line, input: Line, plan: Plan) -> Line {
  if plan.pairing.output_of[input] is not none { return row }
  plan.pairing.free_outputs(line_count(plan.depth)).min_by(output => (Int(output) - row).abs())
    else panic("there are as many free outputs as idle inputs")
}

fn trial(plan: Plan, input: Line, output: Line) -> Trial? {
  wanted = plan.pairing.with_connection(input, output) catch _ { return none }
  if not fits(wanted, plan.depth) { panic("a drag stays on the board") }
  var after = plan
  chains = after.rearrange(wanted) catch _ { return none }
  Trial { change: Change.between(plan, after, chains), plan: after }
}

// What a click, a drag or a drop on the board does. Under an explanation nothing can be dragged,
// and only an input takes a click.
import ./camera
import ./column { Line }
import ./drag { Drag }
import ./exchange { Exchange }
import ./explainer
import ./hand { Hand }
import ./session

// The input that a drag from here would take.
pub fn input_in_reach(hand: Hand) -> Line? {
  match hand {
    _ if explainer.is_open => none
    :over(:stream(_)) => none
    :over(target) => target.input_in(session.plan)
    else => none
  }
}

pub fn click_or_drop(hand: Hand) {
  claim if old explainer.is_open {
    Exchange.request never called
      and Exchange.set_jammed never called
      and Exchange.undo never called
  }

  if explainer.is_open { on_explanation(hand) } else { on_real_board(hand) }
}

fn on_real_board(hand: Hand) {
  match hand {
    :dragging(Drag { input, aim: some(aim), .. }) => session.connect(input, aim.output)
    :over(:input(input)) => session.toggle(input)
    :over(:switch(switch)) => session.toggle_jam(switch)
    else => {}
  }
}

// The view goes to the input's flip, even if that's the step which it's already at.
fn on_explanation(hand: Hand) {
  :over(:input(input)) = hand else return
  if explainer.go_to_input(input) { camera.center_on_step_again() }
}

// What the page shows for the pointer: the marks over the board, and the words that go with them.
import ./camera
import ./column { Line }
import ./explainer
import ./marks { Overlay }
import ./pointer
import ./report
import ./session
import ./spotlight

pub live overlay = match explainer.step {
  some(step) => {
    (layout, zoom) = (camera.layout, F32(camera.viewport.zoom()))
    Overlay {
      marks: spotlight.over_board(step, layout, zoom) + pointer.hand.ring(layout),
      shades: spotlight.under_board(step, layout, zoom),
    }
  }
  none => Overlay {
    marks: pointer.hand.marks(session.exchange.board, camera.layout),
    dims_board: pointer.is_dragging,
  }
}

// The words beside the pointer. An explanation has none, since they might cover its switch.
pub live label: Text? = match pointer.hand {
  _ if explainer.is_open => none
  :away => none
  :over(target) => report.describe(target, session.exchange.board)
  :dragging(drag) => report.dragging(drag, session.plan)
}

// An explanation's hint tells of this instead.
pub live pointed_input: Line? = if pointer.hand is :over(:input(input)) { input } else { none }

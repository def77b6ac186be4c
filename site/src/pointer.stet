// Turns the pointer's events on the canvas into requests.
import shading { Camera2d, Vec2, vec2 }
import extra/gestures
import ./column { Line }
import ./drag { Drag }
import ./hand { Hand }
import ./layout { Layout }
import ./marks { Overlay }
import ./report
import ./session
import ./target

// How many of the screen's pixels the pointer may miss by.
const slack: F32 = 6

pub var hand = Hand.away
pub var on_screen = Vec2.zero()
pub var canvas_size = vec2(1, 1)

var pointers = gestures.Pointers.new()

// The input that would be dragged if the pointer that's down were to move.
var grasped: Line? = none

pub live layout = Layout.new(session.depth, @canvas_size)
pub live camera = Camera2d { top_left: Vec2.zero(), size: @canvas_size }

pub live overlay = Overlay {
  marks: @hand.marks(session.plan, @layout),
  dims_board: @hand is :dragging(_),
}

// The words beside the pointer.
pub live label: Text? = match @hand {
  :away => none
  :over(target) => report.describe(target, session.plan)
  :dragging(drag) => report.dragging(drag, session.plan)
}

pub fn resize(size: Vec2) {
  if size != @canvas_size { @canvas_size = size }
}

pub fn press(event: PointerEvent) {
  if event.button != 0 { return }
  @pointers.press(event)
  hover(event)
  @grasped = match @hand {
    :over(:stream(_)) => none
    :over(target) if @pointers.count() == 1 => target.input_in(session.plan)
    else => none
  }
}

pub fn move(event: PointerEvent) {
  if @pointers.count() == 0 { return hover(event) }
  _ = @pointers.move(event) else return
  input = @grasped else return
  @on_screen = vec2(F32(event.x), F32(event.y))
  if @hand is not :dragging(_) { @hand = :dragging(Drag { input, at: @on_screen }) }
  if edit @hand is :dragging(drag) { drag.move_to(@on_screen, session.plan, @layout) }
}

pub fn lift(event: PointerEvent) {
  is_tap = @pointers.lift(event)
  match @hand {
    :dragging(Drag { input, aim: some(aim), .. }) => session.connect(input, aim.output)
    :over(:input(input)) if is_tap => session.toggle(input)
    :over(:switch(switch)) if is_tap => session.toggle_jam(switch)
    else => {}
  }

  let_go()
}

pub fn cancel(event: PointerEvent) {
  @pointers.cancel(event)
  let_go()
}

pub fn leave() {
  if @pointers.count() == 0 { let_go() }
}

pub fn let_go() { (@hand, @grasped) = (:away, none) }

fn hover(event: PointerEvent) {
  @on_screen = vec2(F32(event.x), F32(event.y))
  @hand =
    target.at(@on_screen, session.plan, @layout, slack).map(found => Hand.over(found)) else :away
}

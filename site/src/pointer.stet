// Reads the mouse, fingers and keys on the canvas, and keeps track of what they're over or holding.
// The keyboard works as a pointer does, by moving a cursor.
import shading { Vec2, vec2 }
import extra/gestures
import ./camera
import ./clicks
import ./column { Line }
import ./cursor { Cursor }
import ./drag { Drag }
import ./hand { Hand }
import ./session
import ./stage { Stage }
import ./target

// How many of the screen's pixels the pointer may miss by.
const slack: F32 = 6

pub var hand = Hand.away
pub var on_screen = Vec2.zero()

var pointers = gestures.Pointers.new()
var cursor = Cursor()

// The input that would be dragged if the pointer that's down were to move.
var grasped: Line? = none

// A person can zoom in to pick out an input, and the view then pulls back to show the outputs.
var pulls_back = false

pub live is_dragging = @hand is :dragging(_)
pub live is_holding = @is_dragging or (@hand is :over(_) and @pointers.count() > 0)

// Call this on each frame.
pub fn advance(seconds: F64) {
  if @is_dragging and @pulls_back {
    camera.glide_out(seconds)
    move_drag()
  }
}

pub fn turn_wheel(event: PointerEvent) {
  event.prevent_default()
  camera.follow(gestures.wheel(event, always_zooms: true))
  if @pointers.count() == 0 { hover(event) }
}

pub fn press(event: PointerEvent) {
  if event.button != 0 { return }
  @pointers.press(event)
  hover(event)
  @grasped = if @pointers.count() == 1 { clicks.input_in_reach(@hand) } else { none }
}

pub fn move(event: PointerEvent) {
  if @pointers.count() == 0 { return hover(event) }
  motion = @pointers.move(event) else return
  if @grasped is some(input) {
    @on_screen = position_of(event)
    if not @is_dragging {
      start_drag(input)
      @pulls_back = camera.are_outputs_out_of_view()
    }

    move_drag()
  } else {
    @hand = :away
    camera.follow(motion)
  }
}

pub fn lift(event: PointerEvent) {
  if @pointers.count() == 0 { return }
  is_tap = @pointers.lift(event)
  if is_tap or @is_dragging { clicks.click_or_drop(@hand) }
  let_go()
  if is_tap and not event.touch { hover(event) }
}

pub fn cancel(event: PointerEvent) {
  @pointers.cancel(event)
  let_go()
}

pub fn leave() {
  if @pointers.count() == 0 { let_go() }
}

pub fn let_go() { (@hand, @grasped) = (:away, none) }

pub fn press_key(event: KeyEvent) {
  if event.ctrl or event.alt or event.meta or @pointers.count() > 0 { return }
  match event.key {
    "Enter" | " " if event.repeat => {}
    " " if clicks.input_in_reach(@hand) is some(input) => {
      start_drag(input)
      (@cursor, @pulls_back) = (@cursor.at_outputs(camera.layout), false)
    }
    "Enter" | " " => {
      clicks.click_or_drop(@hand)
      let_go()
    }
    else => @cursor = @cursor.after(event.key, camera.layout) else return
  }

  event.prevent_default()
  point = @cursor.point(camera.layout)
  camera.bring_into_view(point)
  @on_screen = camera.viewport.to_screen(point)
  if @is_dragging {
    move_drag()
  } else {
    @hand = :over(@cursor.target(session.plan, camera.layout))
  }
}

fn start_drag(input: Line) { @hand = :dragging(Drag { input, at: Vec2.zero() }) }

fn move_drag() {
  if edit @hand is :dragging(drag) {
    drag.move_to(camera.viewport.to_board(@on_screen), session.plan, camera.layout)
  }
}

fn hover(event: PointerEvent) {
  @on_screen = position_of(event)
  pixel = F32(1.0 / camera.viewport.zoom())
  stage = Stage { layout: camera.layout, phase: F32(session.exchange.phase), pixel }
  found =
    target.at(camera.viewport.to_board(@on_screen), session.exchange.board, stage, slack * pixel)
  @hand = if found is some(thing) { :over(thing) } else { :away }
}

fn position_of(event: PointerEvent) -> Vec2 { vec2(F32(event.x), F32(event.y)) }

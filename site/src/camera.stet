// The part of the board that's in view, and all that moves it.
import shading { Vec2 }
import extra/gestures { Motion }
import ./explainer
import ./layout { Layout }
import ./session
import ./viewport { Viewport }

pub var viewport = Viewport()

// The step of an explanation whose switch has been centered. Each is centered just once, so that a
// person can then pan away.
var centered_step: Size? = none

pub live layout = Layout.new(session.depth, @viewport.size)

// Call this on each frame, with the canvas's size.
pub fn advance(size: Vec2) {
  if size != @viewport.size { @viewport.resize(size) }

  if @centered_step != explainer.number {
    @centered_step = explainer.number
    if explainer.step?.flip() is some(flip) {
      @viewport.center_on(@layout.center_of(flip.switch()))
    }
  }
}

// It does so at the next frame, if an explanation is open.
pub fn center_on_step_again() { @centered_step = none }

// A button points at nothing, so in an explanation it zooms in on the step's switch.
pub fn zoom(scale: F64) {
  @viewport.zoom_on_middle(scale)
  center_on_step_again()
}

pub fn follow(motion: Motion) { @viewport.follow(motion) }

pub fn glide_out(seconds: F64) { @viewport.glide_out(seconds) }

pub fn bring_into_view(on_board: Vec2) { @viewport.bring_into_view(on_board) }

pub fn are_outputs_out_of_view() -> Bool {
  @viewport.to_screen(@layout.point(@layout.last_post(), 0)).x > @viewport.size.x
}

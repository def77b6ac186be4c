// The part of the board that the canvas shows.
import shading { Camera2d, Vec2, vec2 }
import extra/gestures { Motion, Placement }

pub const most_zoom = 10.0
const glide_rate = 7.0

// What's brought into view is this many of the screen's pixels from the edge.
const view_margin: F32 = 80

// `size` is the canvas's, in CSS pixels. The board fills it exactly when it isn't zoomed in.
pub type Viewport { pub readonly size: Vec2 = vec2(1, 1), placement: Placement = Placement {} }

pub fn Viewport.new() -> Viewport { Viewport {} }

pub fn Viewport.zoom(self) -> F64 { @placement.scale }

pub fn Viewport.camera(self) -> Camera2d {
  Camera2d { top_left: @to_board(Vec2.zero()), size: @size / F32(@zoom()) }
}

pub fn Viewport.to_board(self, on_screen: Vec2) -> Vec2 { (on_screen - @offset()) / F32(@zoom()) }

pub fn Viewport.to_screen(self, on_board: Vec2) -> Vec2 { on_board * F32(@zoom()) + @offset() }

fn Viewport.offset(self) -> Vec2 { vec2(F32(@placement.x), F32(@placement.y)) }

pub fn Viewport.resize(edit self, size: Vec2) {
  @size = size
  @keep_covered()
}

pub fn Viewport.follow(edit self, motion: Motion) {
  @placement.follow(motion, min_scale: 1.0, max_scale: most_zoom)
  @keep_covered()
}

pub fn Viewport.zoom_on_middle(edit self, scale: F64) {
  @follow(Motion { x: F64(@size.x) / 2.0, y: F64(@size.y) / 2.0, scale })
}

// Pans just far enough to show this point of the board.
pub fn Viewport.bring_into_view(edit self, on_board: Vec2) {
  margin = (@size / 2).min(vec2(view_margin, view_margin))
  at = @to_screen(on_board)
  @pan(at.max(margin).min(@size - margin) - at)
}

// Puts this point of the board as near to the middle as the board's edges allow.
pub fn Viewport.center_on(edit self, on_board: Vec2) { @pan(@size / 2 - @to_screen(on_board)) }

fn Viewport.pan(edit self, shift: Vec2) {
  @placement.x += F64(shift.x)
  @placement.y += F64(shift.y)
  @keep_covered()
}

// Eases back toward the whole board.
pub fn Viewport.glide_out(edit self, seconds: F64) {
  kept = if @zoom() < 1.002 { 0.0 } else { (-glide_rate * seconds).exp() }
  @placement = Placement {
    x: @placement.x * kept,
    y: @placement.y * kept,
    scale: 1.0 + (@zoom() - 1.0) * kept,
  }
}

// The board's edges never come inside the canvas's.
fn Viewport.keep_covered(edit self) {
  @placement.x = @placement.x.clamp(F64(@size.x) * (1.0 - @zoom()), 0.0)
  @placement.y = @placement.y.clamp(F64(@size.y) * (1.0 - @zoom()), 0.0)
}

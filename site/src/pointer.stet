// Turns the pointer's events on the canvas into requests.
import shading { Camera2d, Vec2, vec2 }
import ./hand { Hand }
import ./layout { Layout }
import ./report
import ./session
import ./target

// How many of the screen's pixels the pointer may miss by.
const slack: F32 = 6

pub var hand = Hand.away
pub var on_screen = Vec2.zero()
pub var canvas_size = vec2(1, 1)

pub live layout = Layout.new(session.depth, @canvas_size)
pub live camera = Camera2d { top_left: Vec2.zero(), size: @canvas_size }

// The words beside the pointer.
pub live label: Text? = match @hand {
  :away => none
  :over(target) => report.describe(target, session.plan)
}

pub fn resize(size: Vec2) {
  if size != @canvas_size { @canvas_size = size }
}

pub fn move(event: PointerEvent) {
  @on_screen = vec2(F32(event.x), F32(event.y))
  @hand =
    target.at(@on_screen, session.plan, @layout, slack).map(found => Hand.over(found)) else :away
}

pub fn leave() { @hand = :away }

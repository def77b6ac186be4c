// What the shaders and the pointer need to know about this frame.
import shading { Vec2, clamp, mix, rgb, saturate, smoothstep, vec2 }
import ./board { slots_per_gap }
import ./layout { Layout }

// The background. style.css has the same color, as it comes out on the screen.
pub const night = rgb(0.003, 0.004, 0.009)

// `pixel` is the size of one of the screen's pixels, in the layout's units.
pub data Stage { layout: Layout, phase: F32, pixel: F32, zoom: F32 = 1 }

// How much of a pixel a shape covers, if the pixel's center is this far outside it.
pub fn Stage.coverage(self, outside: F32) -> F32 { saturate(0.5 - outside / @pixel) }

// The part of one slot that a bead spends inside a switch. It's more for a wider switch, which
// keeps a bead's speed fairly even.
pub fn Stage.switch_span(self) -> F32 {
  clamp(2 * @layout.switch_reach().x / @slot_width(), 0.3, 1)
}

// Which rank a wire shows at this point. It counts slots from the post where the wire starts.
pub fn Stage.rank_on_wire(self, at: Vec2, from: Vec2, to: Vec2) -> Int {
  along = (at.x - from.x) / (to.x - from.x)
  slot = mix(@switch_span() / 2, slots_per_gap - @switch_span() / 2, along)
  (slot - @phase + 1).to_int_clamped(0, slots_per_gap)
}

// Threads and beads grow more slowly than the rows do, so that zooming in opens space between them.
pub fn Stage.thread_radius(self) -> F32 {
  min(@layout.row_height() * 0.22, 0.9 / @zoom + @layout.row_height() * 0.03)
}

pub fn Stage.bead_radius(self) -> F32 {
  roomy = min(@layout.row_height() * 0.62, 2.4 / @zoom + @layout.row_height() * 0.09)
  min(roomy, @slot_width() * 0.32)
}

fn Stage.slot_width(self) -> F32 { @layout.size.x / F32(@layout.last_post()) / slots_per_gap }

// How far a point is outside a switch's rounded box. `at` is measured from its center.
pub fn Stage.outside_switch(self, at: Vec2) -> F32 {
  (reach, corner) = (@layout.switch_reach(), @layout.switch_corner())
  distance_to_box(at, reach * -1 + corner, reach - corner) - corner
}

// The same for a jack, which is round if there's room, and otherwise a thin bar.
pub fn Stage.outside_jack(self, at: Vec2) -> F32 {
  reach = @layout.jack_reach()
  end = vec2(reach.x - reach.y, 0)
  distance_to_segment(at, end * -1, end) - reach.y
}

// How far a point is from the nearest part of a straight line between two others.
pub fn distance_to_segment(at: Vec2, from: Vec2, to: Vec2) -> F32 {
  along = saturate((at - from).dot(to - from) / max((to - from).length_squared(), 1e-9))
  (at - from.mix(to, along)).length()
}

// How far a point is from the box that has these corners, which is 0.0 if it's inside.
pub fn distance_to_box(at: Vec2, top_left: Vec2, bottom_right: Vec2) -> F32 {
  (at - at.max(top_left).min(bottom_right)).length()
}

// A place on the track inside a switch, which leaves and arrives level.
pub fn on_track(entry: Vec2, exit: Vec2, along: F32) -> Vec2 {
  vec2(mix(entry.x, exit.x, along), mix(entry.y, exit.y, smoothstep(0, 1, along)))
}

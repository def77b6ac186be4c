// Where things are on the board, in CSS pixels at its natural size. Both the CPU and the shaders
// use this, so it keeps to numbers that are quick on a GPU.
//
// A post is an upright that wires run between. Post 0 has the inputs, the last has the outputs, and
// each of the others is a column of switches. Outside the shaders, a switch is named by its column,
// in a `SwitchId`, and `post_of_column` and `column_of_post` go between the two.
import shading { Vec2, clamp, vec2 }
import ./plan { Depth, SwitchId }

// The outer wires climb the farthest, so they get the widest gaps. A gap's share of the width is 1,
// and a bonus that shrinks at each level.
const bonus_kept: F32 = 0.6
const lead_in_share: F32 = 1.1

pub fn post_of_column(column: Size) -> u32 { u32(column + 1) }

pub fn column_of_post(post: u32) -> Size { post - 1 }

pub data Layout { depth: u32, top_left: Vec2, size: Vec2 }

pub fn Layout.new(depth: Depth, window: Vec2) -> Layout {
  margin = vec2(clamp(window.x * 0.05, 32, 52), 12)
  Layout { depth: u32(depth), top_left: margin, size: (window - margin * 2).max(vec2(1, 1)) }
}

pub fn Layout.line_count(self) -> u32 { u32(1) <<% @depth }

pub fn Layout.last_post(self) -> u32 { 2 *% @depth }

pub fn Layout.row_height(self) -> F32 { @size.y / F32(@line_count()) }

// Half the width and half the height of a switch.
pub fn Layout.switch_reach(self) -> Vec2 {
  narrowest_gap = @size.x / (2 * @share_before(@depth))
  vec2(min(2 + @row_height() * 0.68, narrowest_gap * 0.4), @row_height() * 0.82)
}

pub fn Layout.switch_corner(self) -> F32 { min(@switch_reach().x, @switch_reach().y) * 0.35 }

// Half the width and half the height of an input or an output.
pub fn Layout.jack_reach(self) -> Vec2 {
  radius = min(@row_height() * 0.42, min(@size.x * 0.025, 14))
  vec2(max(radius, 7), radius)
}

pub fn Layout.post_x(self, post: u32) -> F32 {
  part = @share_before(@posts_from_edge(post)) / (2 * @share_before(@depth))
  @top_left.x + @size.x * (if post <= @depth { part } else { 1 - part })
}

fn Layout.posts_from_edge(self, post: u32) -> u32 { min(post, @last_post() -% post) }

// The shares of all the gaps between the edge and a post, added up.
fn Layout.share_before(self, post: u32) -> F32 {
  if post == 0 { return 0 }
  (levels, outer_bonus) = (F32(post) - 1, F32(@depth).powi(2) * 0.085)
  lead_in_share + levels + outer_bonus * (1 - bonus_kept.pow(levels)) / (1 - bonus_kept)
}

pub fn Layout.row_of(self, post: u32, line: u32) -> u32 {
  row_at_level(@depth, max(@posts_from_edge(post), 1) -% 1, line)
}

// Each level's bit sends a line to the upper or the lower half of what's left of the board. That
// brings the two lines of every switch next to each other.
pub fn row_at_level(depth: u32, level: u32, line: u32) -> u32 {
  used_bits = line & ((u32(1) <<% level) -% 1)
  (used_bits.reverse_bits() >> ((32 -% depth) & 31)) | (line >> (level & 31))
}

// Where a line crosses the middle of a post.
pub fn Layout.point(self, post: u32, line: u32) -> Vec2 {
  vec2(@post_x(post), @top_left.y + (F32(@row_of(post, line)) + 0.5) * @row_height())
}

// Where a line's wire leaves this post, and where it reaches the next.
pub fn Layout.wire(self, post: u32, line: u32) -> (Vec2, Vec2) {
  (@point(post, line) + @inset(post), @point(post +% 1, line) - @inset(post +% 1))
}

// A wire stops at the side of a switch, but runs to the middle of a jack.
pub fn Layout.inset(self, post: u32) -> Vec2 {
  vec2(if @posts_from_edge(post) == 0 { 0 } else { @switch_reach().x }, 0)
}

pub fn Layout.center_of(self, switch: SwitchId) -> Vec2 {
  @switch_center(post_of_column(switch.column), switch.line)
}

pub fn Layout.switch_center(self, post: u32, line: u32) -> Vec2 {
  vec2(@post_x(post), @top_left.y + F32(@row_of(post, line) | 1) * @row_height())
}

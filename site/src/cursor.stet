// The keyboard's place on the board, which is always on a jack or a switch.
import shading { Vec2, vec2 }
import ./column { Line }
import ./layout { Layout }
import ./plan { Plan }
import ./target { Target }

const rows_in_a_page = 16

pub type Cursor { post: Int = 0, row: Int = 0 }

pub fn Cursor.new() -> Cursor { Cursor {} }

// It's none for a key that doesn't move the cursor.
pub fn Cursor.after(self, key: Str, layout: Layout) -> Cursor? {
  // A switch takes two rows.
  step = if 0 < @post < layout.last_post() { 2 } else { 1 }
  (post, row) = match key {
    "ArrowLeft" => (@post - 1, @row)
    "ArrowRight" => (@post + 1, @row)
    "ArrowUp" => (@post, @row - step)
    "ArrowDown" => (@post, @row + step)
    "PageUp" => (@post, @row - rows_in_a_page)
    "PageDown" => (@post, @row + rows_in_a_page)
    "Home" => (0, @row)
    "End" => (Int(layout.last_post()), @row)
    else => return none
  }

  Cursor { post, row }.kept_on(layout)
}

pub fn Cursor.at_outputs(self, layout: Layout) -> Cursor {
  Cursor { ..self, post: layout.last_post() }
}

// The board may have shrunk since the cursor last moved.
pub fn Cursor.point(self, layout: Layout) -> Vec2 {
  Cursor { post, row } = @kept_on(layout)
  vec2(layout.post_x(u32(post)), layout.top_left.y + (F32(row) + 0.5) * layout.row_height())
}

// This isn't always what's drawn at its point, since a jack can lie over a switch's middle.
pub fn Cursor.target(self, plan: Plan, layout: Layout) -> Target {
  Cursor { post, row } = @kept_on(layout)
  target.on_post(u32(post), Line(row), plan, layout)
}

fn Cursor.kept_on(self, layout: Layout) -> Cursor {
  Cursor { post: @post.clamp(0, layout.last_post()), row: @row.clamp(0, layout.line_count() - 1) }
}

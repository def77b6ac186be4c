// The words that are laid over the board.
import shading { vec2 }
import widgets/floating
import ./camera
import ./column { first_lines }
import ./explainer
import ./feedback
import ./pointer
import ./report
import ./tags
import ./tartan

const least_row_for_numbers: F32 = 15

// A label can name dozens of earlier outputs, and then only fits a small phone in small print.
const most_bytes_at_full_size = 200

// It goes on the side of the pointer that's toward the board's middle, and the panel then keeps it
// in the window.
pub view PointerLabel() {
  label = feedback.label else return
  (at, middle) = (pointer.on_screen, camera.viewport.size / 2)
  placement = floating.Placement {
    side: if at.y > middle.y { :top } else { :bottom },
    align: if at.x > middle.x { :end } else { :start },
    gap: 14,
    align_offset: 18,
  }

  <span
    class="pointer-spot"
    style.left="{at.x.to_int_clamped()}px"
    style.top="{at.y.to_int_clamped()}px"
  ></span>

  // A panel keeps the placement that it started with.
  <floating.Panel
    key={(placement.side, placement.align)}
    id="pointer-label"
    popup_class="pointer-label"
    anchor={floating.element_before("pointer-label")}
    placement={placement}
  >
    <p class.long={label.size > most_bytes_at_full_size}>{label}</p>
  </floating.Panel>
}

// They stand in the margin above the jacks, and move with the board, so they cover none of it.
pub view EdgeNames() {
  (layout, viewport) = (camera.layout, camera.viewport)

  for post in [0, layout.last_post()] {
    at = viewport.to_screen(vec2(layout.post_x(post), layout.top_left.y))
    <span
      class="edge-name"
      style.left="{at.x.to_int_clamped()}px"
      style.top="{at.y.to_int_clamped()}px"
    >
      if post == 0 { "Inputs" } else { "Outputs" }
    </span>
  }
}

// Each input and output is numbered, once the rows are far enough apart to read.
pub view JackNumbers() {
  (layout, viewport) = (camera.layout, camera.viewport)

  if layout.row_height() * F32(viewport.zoom()) < least_row_for_numbers { return }

  clearance = layout.jack_reach().x * F32(viewport.zoom()) + 6

  for post in [0, layout.last_post()] {
    for line in first_lines(layout.line_count()) {
      at = viewport.to_screen(layout.point(post, line))
      if not (0 < at.x < viewport.size.x and 0 < at.y < viewport.size.y) { continue }
      <span
        class="jack-number"
        class.leftward={post == 0}
        aria-hidden="true"
        style.left="{(at.x + (if post == 0 { -clearance } else { clearance })).to_int_clamped()}px"
        style.top="{at.y.to_int_clamped()}px"
      >
        "{report.number(line)}"
      </span>
    }
  }
}

// The bright streams of an explanation are numbered at any zoom.
pub view StreamNumbers() {
  step = explainer.step else return

  for at, tag in tags.all(step, camera.layout, camera.viewport) key at {
    color = tartan.color_of(tag.input, step.depth).to_srgb() * 255
    <span
      class="stream-number"
      aria-hidden="true"
      style.left="{tag.center.x.to_int_clamped()}px"
      style.top="{tag.center.y.to_int_clamped()}px"
      style.border-color="rgb({color.r.to_int_clamped()} {color.g.to_int_clamped()} {color.b.to_int_clamped()})"
    >
      "{report.number(tag.line)}"
    </span>
  }
}

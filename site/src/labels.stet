// The words that are laid over the board.
import ./pointer

// It stays on the side of the pointer that's toward the middle, so that it's never cut off.
pub view PointerLabel() {
  label = pointer.label else return

  <p
    class="pointer-label"
    class.leftward={pointer.on_screen.x > pointer.canvas_size.x / 2}
    class.upward={pointer.on_screen.y > pointer.canvas_size.y / 2}
    style.left="{pointer.on_screen.x.to_int_clamped()}px"
    style.top="{pointer.on_screen.y.to_int_clamped()}px"
  >
    {label}
  </p>
}

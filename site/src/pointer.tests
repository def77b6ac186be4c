import test_tabs
import test_tabs { BrowserTab, css, wait }
import ./looking {
  Counts, along_wire, brightness, color_at, counts, drag, drag_call, draw_a_frame, is_dark, is_red,
  label, layout_in, notice, on_screen, open_board, open_straight_board, phone, point_at, slide_to,
  switch_at, switch_label, tap, touch,
}

with test_tabs

test "pointing at a stream names it, and lights it as far as its output" {
  set_time_limit(8m)
  (tab, board) = open_straight_board()
  beside_output = board.point(6, 2) + vec2(board.jack_reach().x + 4, 0)
  draw_a_frame(tab)
  expect brightness(color_at(tab, beside_output)) < 200

  point_at(tab, board.point(0, 2))
  draw_a_frame(tab)
  expect label(tab) == "Input 3 → output 3"
  expect brightness(color_at(tab, beside_output)) > 400

  point_at(tab, board.point(0, 3))
  expect label(tab) == "Input 4 is idle"
  point_at(tab, board.point(6, 7))
  expect label(tab) == "Output 8 is free"
}

// The pause keeps the mirror's change at the inputs, so the whole picture is still straight.
test "a thread, an output and a switch are described as they look until a change reaches them" {
  set_time_limit(8m)
  (tab, board) = open_straight_board()
  tab.click("Pause")
  tab.click("Mirror")
  on_thread = along_wire(board, 4, 0, 0.5)
  draw_a_frame(tab)
  expect is_red(color_at(tab, on_thread)) and is_red(color_at(tab, board.point(6, 0)))
  unlit = brightness(color_at(tab, on_thread + vec2(0, 1)))

  point_at(tab, on_thread)
  expect label(tab) == "Input 1 → output 8 Earlier beads are still bound for output 1"
  draw_a_frame(tab)
  expect brightness(color_at(tab, on_thread + vec2(0, 1))) > unlit + 100

  point_at(tab, board.point(6, 0))
  expect label(tab) == "Output 1 is free Beads from input 1 are still arriving"
  point_at(tab, switch_at(board, 1, 1))
  expect label(tab) == "A straight switch, due to be crossed. Click to jam it"
}

test "a dragged stream leaves its old output only once the earlier beads have arrived" {
  set_time_limit(8m)
  (tab, board) = open_straight_board()
  (old_output, new_output) = (board.point(6, 0), board.point(6, 7))
  drag(tab, board.point(0, 0), new_output)
  expect notice(tab).starts_with("Input 1 → output 8. ")

  wait(5s)
  draw_a_frame(tab)
  expect is_red(color_at(tab, old_output)) and is_dark(color_at(tab, new_output))

  wait(2s)
  draw_a_frame(tab)
  expect is_dark(color_at(tab, old_output)) and is_red(color_at(tab, new_output))
  expect counts(tab) is Counts { streams: 6, astray: 0, .. }
}

test "a drag says what it would do, and does nothing if it's dropped short" {
  set_time_limit(8m)
  (tab, board) = open_straight_board()
  before = notice(tab)
  point_at(tab, board.point(0, 0))
  tab.pointer_down()
  point_at(tab, board.point(6, 5))
  expect label(tab).starts_with("Input 1 → output 6, trading with input 6")

  point_at(tab, board.point(6, 7))
  draw_a_frame(tab)
  expect is_red(color_at(tab, along_wire(board, 5, 7, 0.5)))

  loose_end = board.point(0, 0) + vec2(300, 130)
  point_at(tab, loose_end)
  draw_a_frame(tab)
  expect label(tab) == "Drag input 1 to an output"
  expect brightness(color_at(tab, loose_end)) > 450

  tab.pointer_up()
  expect notice(tab) == before and label(tab) == ""
}

test "an output can be dragged too, and an idle input that's dropped on a busy output takes a free one" {
  tab = open_board(8)
  board = layout_in(tab, 3)
  tab.click("Straight")
  drag(tab, board.point(6, 0), board.point(6, 7))
  expect notice(tab).starts_with("Input 1 → output 8. ")

  drag(tab, board.point(0, 7), board.point(6, 4))
  expect notice(tab).starts_with("Input 8 → output 4. ") and counts(tab).streams == 7
}

test "the operator waits during a drag, so that the drop does what the preview said" {
  set_time_limit(8m)
  tab = open_board(8)
  board = layout_in(tab, 3)
  point_at(tab, board.point(0, 0))
  tab.press("o")
  tab.pointer_down()
  point_at(tab, board.point(6, 3))
  wait(5s)
  expect notice(tab).starts_with("A new board")
  expect label(tab).contains("3 switches flip, and 1 other stream makes way.")

  tab.pointer_up()
  expect notice(tab).ends_with("3 switches flip, and 1 other stream makes way.")
}

test "an output that's held for a while still has its stream when it's dragged" {
  set_time_limit(8m)
  tab = open_board(8)
  board = layout_in(tab, 3)
  point_at(tab, board.point(6, 2))
  tab.press("o")
  tab.pointer_down()

  // This is long enough for the operator to reweave the whole board.
  wait(27s)
  expect label(tab) == "Input 5 → output 3"
  point_at(tab, board.point(3, 3))
  expect label(tab) == "Drag input 5 to an output"
}

test "the operator waits while anything is pressed, by a mouse or a finger, and then goes on" {
  set_time_limit(8m)
  tab = open_board(8)
  board = layout_in(tab, 3)
  (input, output) = (board.point(0, 0), board.point(6, 0))
  at = each(input, output, switch_at(board, 3, 1), along_wire(board, 1, 0, 0.5))
  is_finger = each(false, true)
  tab.press("o")
  if is_finger {
    tab.finger_down(css("canvas"), F64(at.x), F64(at.y))
  } else {
    point_at(tab, at)
    tab.pointer_down()
  }

  wait(1s)
  expect notice(tab).starts_with("A new board")

  tab.press("escape")
  if is_finger { tab.finger_up() } else { tab.pointer_up() }
  wait(1s)
  expect notice(tab).starts_with("Operator: ")
}

test "a tap hangs up a busy input, and connects an idle one" {
  set_time_limit(8m)
  (tab, board) = open_straight_board()
  tap(tab, board.point(0, 1))
  expect notice(tab) == "Input 2 hangs up. No switch has to move."
  expect counts(tab).streams == 5

  tap(tab, board.point(0, 3))
  expect notice(tab).starts_with("Input 4 → output ") and counts(tab).streams == 6
}

// With the first and last columns' top switches both jammed straight, input 1 has to take the upper
// half and output 2 the lower.
test "jammed switches turn red, and refuse what they rule out until they're repaired" {
  set_time_limit(8m)
  tab = open_board(8)
  board = layout_in(tab, 3)
  (first, last) = (switch_at(board, 1, 1), switch_at(board, 5, 1))
  point_at(tab, first)
  expect label(tab) == "A straight switch. Click to jam it"
  tap(tab, first)
  tap(tab, last)
  expect notice(tab) == "2 switches are jammed, so some requests may be refused."

  point_at(tab, vec2(0, 0))
  wait(7s)
  draw_a_frame(tab)
  beside = vec2(board.switch_reach().x + 4, 0)
  expect is_red(color_at(tab, last)) and is_red(color_at(tab, last + beside))
  expect not is_red(color_at(tab, switch_at(board, 5, 2)))

  drag(tab, board.point(0, 0), board.point(6, 1))
  expect notice(tab) == "No way was found around the jammed switches, so nothing has changed."

  tab.click("Repair")
  expect tab.is_disabled("Repair")
  drag(tab, board.point(0, 0), board.point(6, 1))
  expect notice(tab).starts_with("Input 1 → output 2. ")
}

test "a switch that's jammed while a flip is due makes that flip first" {
  set_time_limit(8m)
  tab = open_board(8)
  board = layout_in(tab, 3)
  tab.click("Pause")
  drag_call(tab, 1, 4)
  tap(tab, switch_at(board, 1, 1))
  expect label(tab) == "A straight switch, due to be jammed crossed. Click to free it"

  tab.click("Play")
  wait(8s)
  expect switch_label(tab, board, 1, 1) == "Jammed crossed. Click to free it"
  expect counts(tab).astray == 0
}

// With the two outer columns jammed straight, an input can reach only every other output.
test "jams don't stop a tap or the traffic from giving idle inputs some free output" {
  set_time_limit(8m)
  tab = open_board(8)
  board = layout_in(tab, 3)
  tab.type("Traffic", "0")
  for row in 1..=4 {
    tap(tab, switch_at(board, 1, row))
    tap(tab, switch_at(board, 5, row))
  }

  for input in 0..6 {
    tap(tab, board.point(0, u32(input)))
    expect notice(tab).starts_with("Input {input + 1} → output ")
    expect label(tab).starts_with(notice(tab).cut('.').0)
  }

  tab.type("Traffic", "0")
  tab.type("Traffic", "8")
  expect counts(tab).streams == 8
}

// Zooms right in on 256 lines, and brings the inputs or the outputs into view. It returns the
// middle of line 13's bar, which is 140 pixels long.
fn open_phone_at_bar(post: u32) -> (BrowserTab, Vec2) {
  tab = open_board(256, screen: phone(390, 844))
  for _ in 0..4 { tab.tap("Zoom in") }
  tab.press_in(css("canvas"), if post == 0 { "home" } else { "end" })
  board = layout_in(tab, 8)
  (tab, on_screen(tab, board, board.point(post, 12)))
}

test "on a phone, a tap on the inner end of an input takes it, and not the switch under it" {
  set_time_limit(8m)
  (tab, bar) = open_phone_at_bar(0)
  touch(tab, bar + vec2(55, 0))
  tab.finger_up()
  expect notice(tab) == "Input 13 hangs up. No switch has to move." and tab.is_disabled("Repair")

  touch(tab, bar + vec2(80, 0))
  tab.finger_up()
  expect notice(tab) == "1 switch is jammed, so some requests may be refused."
}

test "on a phone, the inner end of an output can be held or dragged, and jams nothing" {
  set_time_limit(8m)
  (tab, bar) = open_phone_at_bar(16)
  touch(tab, bar - vec2(55, 0))
  expect label(tab) == "Input 13 → output 13"
  tab.finger_up()
  expect notice(tab).starts_with("A new board") and tab.is_disabled("Repair")

  touch(tab, bar - vec2(55, 0))
  slide_to(tab, bar + vec2(0, 40))
  expect label(tab).starts_with("Input 13 → output 15, trading with input 15")
}

import shading { vec2 }
import test_tabs { css, wait }
import ./looking {
  color_at, drag, drag_call, draw_a_frame, explain, is_dark, is_red, label, layout_in, notice,
  on_screen, open_board, point_at, switch_at,
}

with test_tabs

test "pinching in numbers the jacks, and a drag from there pulls back to show the outputs" {
  set_time_limit(8m)
  tab = open_board(256)
  board = layout_in(tab, 8)
  jack = board.point(0, 5) - vec2(4, 0)
  expect tab.count(css(".jack-number")) == 0

  (x, y) = (F64(jack.x), F64(jack.y))
  tab.finger_down(css("canvas"), x, y)
  tab.finger_down(css("canvas"), x + 40.0, y, finger: 2)
  tab.finger_move(css("canvas"), x + 400.0, y, finger: 2)
  tab.finger_up(finger: 2)
  tab.finger_up()
  draw_a_frame(tab)
  expect tab.texts(css(".jack-number")).has("6")

  // At this zoom the jack is many pixels high, and then there's a gap before the next.
  expect is_red(color_at(tab, jack + vec2(0, 5))) and is_dark(color_at(tab, jack + vec2(0, 10)))

  point_at(tab, jack)
  expect label(tab).starts_with("Input 6 → ")
  tab.pointer_down()
  point_at(tab, jack + vec2(50, 50))
  wait(2s)
  expect tab.count(css(".jack-number")) == 0
  point_at(tab, board.point(16, 100))
  tab.pointer_up()
  expect notice(tab).starts_with("Input 6 → output 101")
}

test "the wheel zooms in, and a button shows the whole board again" {
  tab = open_board(8)
  expect tab.count(css(".jack-number")) == 16
  tab.scroll_by(css("canvas"), 0.0, -400.0)
  expect tab.count(css(".jack-number")) == 0
  tab.click("Show all")
  expect tab.count(css(".jack-number")) == 16
}

test "a new board is zoomed and panned just as the old one was" {
  set_time_limit(8m)
  tab = open_board(8)
  edges = css(".edge-name")
  whole = tab.bounding_boxes(edges)
  for _ in 0..2 { tab.click("Zoom in") }
  zoomed = tab.bounding_boxes(edges)
  expect zoomed != whole

  tab.click("16 lines")
  wait(200ms)
  expect notice(tab) == "A new board, with 16 lines and 56 switches in 7 columns."
  expect tab.bounding_boxes(edges) == zoomed and tab.is_enabled("Zoom out")
}

test "a zoomed view follows the steps, and can be dragged away in between" {
  set_time_limit(8m)
  tab = open_board(8)
  drag_call(tab, 1, 4)
  explain(tab)
  for _ in 0..3 { tab.click("Zoom in") }
  board = layout_in(tab, 3)
  (first, second) = (switch_at(board, 1, 1), switch_at(board, 5, 4))
  middle = board.top_left + board.size / 2
  expect on_screen(tab, board, first).x < 0

  tab.click("Play")
  wait(3200ms)
  expect (on_screen(tab, board, first) - middle).length() < 3
  wait(3s)
  expect (on_screen(tab, board, second) - middle).length() < 3

  tab.click("Stop")
  drag(tab, vec2(100, 100), vec2(300, 100))
  wait(1s)
  expect (on_screen(tab, board, second) - middle - vec2(200, 0)).length() < 3

  tab.click("Show all")
  for _ in 0..3 { tab.click("Zoom in") }
  wait(100ms)
  expect (on_screen(tab, board, second) - middle).length() < 3
}

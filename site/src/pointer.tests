import test_tabs
import ./looking {
  along_wire, brightness, color_at, draw_a_frame, label, open_straight_board, point_at,
}

with test_tabs

test "pointing at a stream names it, and lights it as far as its output" {
  set_time_limit(3m)
  (tab, board) = open_straight_board()
  beside_output = board.point(6, 2) + vec2(board.jack_reach().x + 4, 0)
  draw_a_frame(tab)
  expect brightness(color_at(tab, beside_output)) < 200

  point_at(tab, board.point(0, 2))
  draw_a_frame(tab)
  expect label(tab) == "Input 3 → output 3"
  expect brightness(color_at(tab, beside_output)) > 400

  point_at(tab, board.point(0, 3))
  expect label(tab) == "Input 4 is idle"
  point_at(tab, board.point(6, 7))
  expect label(tab) == "Output 8 is free"
}

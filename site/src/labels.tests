import test_tabs { css, wait }
import ./looking { call, explain, layout_in, open_board }

with test_tabs

test "the edges are named, in full and above their jacks, in a window or on a phone" {
  set_time_limit(8m)
  tab = open_board(256)
  for width in [900, 320] {
    tab.resize(width, 640)
    wait(200ms)
    (canvas, board) = (tab.bounding_box(css("canvas")), layout_in(tab, 8))
    for (name, post) in [("Inputs", 0), ("Outputs", 16)] {
      box = tab.bounding_box(css(".edge-name", text: name))
      expect 0.0 <= box.x < F64(board.post_x(u32(post))) < box.x + box.width <= F64(width)
      expect box.y >= canvas.y and box.y + box.height <= canvas.y + F64(board.top_left.y)
    }
  }
}

// They're at the inputs, at the outputs and beside the switch, and each pair is from the top down.
test "a step numbers its own streams, and step 0 the broken ones" {
  set_time_limit(8m)
  tab = open_board(8)
  call(tab, 1, 4)
  explain(tab)
  expect tab.texts(css(".stream-number")) == ["1", "6", "4", "7"]
  tab.click("Next")
  expect tab.texts(css(".stream-number")) == ["1", "2", "4", "8", "2", "1"]
  tab.click("Close")
  expect tab.count(css(".stream-number")) == 0
}

import shading { Vec2 }
import test_tabs { BoundingBox, BrowserTab, css, wait }
import ./looking {
  Screen, drag_call, explain, is_within, label, layout_in, open_board, phone, point_at, resize,
  sideways_phones, slide_to, switch_at, touch, upright_phones,
}
import ./layout { Layout }

with test_tabs

test "the edges are named, in full and above their jacks, in a window or on a phone" {
  set_time_limit(8m)
  tab = open_board(256)
  for width in [900, 320] {
    tab.resize(width, 640)
    wait(200ms)
    (canvas, board) = (tab.bounding_box(css("canvas")), layout_in(tab, 8))
    for (name, post) in [("Inputs", 0), ("Outputs", 16)] {
      box = tab.bounding_box(css(".edge-name", text: name))
      expect 0.0 <= box.x < F64(board.post_x(u32(post))) < box.x + box.width <= F64(width)
      expect box.y >= canvas.y and box.y + box.height <= canvas.y + F64(board.top_left.y)
    }
  }
}

// They're at the inputs, at the outputs and beside the switch, and each pair is from the top down.
test "a step numbers its own streams, and step 0 the broken ones" {
  tab = open_board(8)
  drag_call(tab, 1, 4)
  explain(tab)
  expect tab.texts(css(".stream-number")) == ["1", "6", "4", "7"]
  tab.click("Next")
  expect tab.texts(css(".stream-number")) == ["1", "2", "4", "8", "2", "1"]
  tab.click("Close")
  expect tab.count(css(".stream-number")) == 0
}

// `finger` is a point of the canvas.
fn expect_label_to_fit(tab: BrowserTab, screen: Screen, finger: Vec2) {
  (box, canvas) = (tab.bounding_box(css(".pointer-label")), tab.bounding_box(css("canvas")))
  (x, y) = (canvas.x + F64(finger.x), canvas.y + F64(finger.y))
  expect is_within(box, screen.box()) and not tab.overflows_horizontally(css(".pointer-label"))
  expect not box.overlaps(BoundingBox { x: x - 10.0, y: y - 10.0, width: 20.0, height: 20.0 })
  expect box.overlaps(BoundingBox { x: x - 25.0, y: y - 25.0, width: 50.0, height: 50.0 })
}

test "on a phone, a drag's label is whole" {
  screen = phone(360, 740)
  tab = open_board(8, screen: screen)
  board = layout_in(tab, 3)
  touch(tab, board.point(0, 0))
  slide_to(tab, board.point(6, 3))
  expect label(tab)
    == "Input 1 → output 4, trading with input 6 3 switches flip, and 1 other stream makes way."
  expect_label_to_fit(tab, screen, board.point(6, 3))
}

test "on a phone, a switch's label is whole" {
  screen = phone(390, 844)
  tab = open_board(8, screen: screen)
  board = layout_in(tab, 3)
  switch = switch_at(board, 3, 2)
  touch(tab, switch)
  expect label(tab) == "A crossed switch. Click to jam it"
  expect_label_to_fit(tab, screen, switch)
}

test "on a small phone, a label that names three earlier outputs is whole" {
  set_time_limit(8m)
  screen = phone(320, 568)
  tab = open_board(256, screen: screen)
  for _ in 0..3 {
    tab.tap("Scatter")
    wait(1s)
  }

  input = layout_in(tab, 8).point(0, 12)
  touch(tab, input)
  expect label(tab).starts_with("Input 13 → ")
  expect label(tab).contains(" Earlier beads are still bound for output 13 and output ")
  expect_label_to_fit(tab, screen, input)
}

test "where there's room, a label is on the pointer's side that's toward the middle" {
  tab = open_board(8)
  (board, canvas) = (layout_in(tab, 3), tab.bounding_box(css("canvas")))
  for (post, line) in [(1, 0), (1, 7), (5, 7), (5, 0)] {
    at = board.point(u32(post), u32(line))
    point_at(tab, at)
    box = tab.bounding_box(css(".pointer-label"))
    expect (box.x > F64(at.x)) == (post == 1) and (box.y > canvas.y + F64(at.y)) == (line == 0)
  }
}

// The corners, the edges' middles and the center of the board, and points between them.
fn spread_over(board: Layout) -> List<Vec2> {
  List.filled_by(15, at => board.top_left + board.size * vec2(F32(at % 5) / 4, F32(at / 5) / 2))
}

test "wherever a drag goes on any phone, even off the board, its label is whole and clear of it" {
  set_time_limit(8m)
  tab = open_board(8, screen: phone(320, 568))
  for screen in upright_phones + sideways_phones {
    resize(tab, screen)
    wait(200ms)
    board = layout_in(tab, 3)
    off_board = [vec2(F32(screen.width) - 1, -40), board.top_left + board.size + vec2(0, 50)]
    touch(tab, board.point(0, 0))
    for point in spread_over(board).reversed() + off_board {
      slide_to(tab, point)
      expect_label_to_fit(tab, screen, point)
    }

    tab.cancel_touch()
  }
}

// A label is longest when a stream was sent somewhere new at each tick of its beads' crossing.
test "wherever a finger rests on any phone, even the longest label is whole and clear of it" {
  set_time_limit(8m)
  tab = open_board(256, screen: phone(320, 568))
  tab.type("Traffic", "256")
  for _ in 0..65 {
    tab.click("Scatter")
    wait(150ms)
  }

  tab.click("Pause")
  for screen in upright_phones + sideways_phones + [phone(320, 460)] {
    resize(tab, screen)
    wait(200ms)
    var longest = 0
    for point in spread_over(layout_in(tab, 8)) {
      touch(tab, point)
      if label(tab) != "" { expect_label_to_fit(tab, screen, point) }
      longest = max(longest, label(tab).size)
      tab.cancel_touch()
    }

    expect longest > 750
  }
}

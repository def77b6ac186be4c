import test_tabs { css, open_tab, wait }
import ./looking {
  Counts, along_wire, color_at, counts, draw_a_frame, is_dark, is_red, layout_in, notice,
  open_board,
}

with test_tabs

test "the first screen has hundreds of streams, each in its color at both ends" {
  set_time_limit(8m)
  tab = open_board(256)
  tab.click("Mirror")
  wait(11s)
  draw_a_frame(tab)
  layout = layout_in(tab, 8)
  expect is_red(color_at(tab, along_wire(layout, 0, 3, 0.6)))
  expect is_red(color_at(tab, along_wire(layout, 15, 252, 0.4)))
  expect is_dark(color_at(tab, along_wire(layout, 0, 29, 0.6)))
  expect counts(tab).streams == 216
}

test "a busy jack is lit in its stream's color, and an idle one is hollow" {
  set_time_limit(8m)
  tab = open_board(8)
  tab.click("Mirror")
  wait(8s)
  draw_a_frame(tab)
  layout = layout_in(tab, 3)
  expect is_red(color_at(tab, layout.point(0, 0))) and is_red(color_at(tab, layout.point(6, 7)))
  expect is_dark(color_at(tab, layout.point(0, 3))) and is_dark(color_at(tab, layout.point(6, 4)))
}

test "the counts follow the traffic, and no bead goes astray" {
  set_time_limit(8m)
  tab = open_board(8)
  expect notice(tab) == "A new board, with 8 lines and 20 switches in 5 columns."

  // Two seconds have seven whole ticks in them, and each delivers six beads.
  wait(2s)
  expect counts(tab) == Counts { streams: 6, delivered: 42, astray: 0 }

  tab.type("Traffic", "8")
  tab.click("Scatter")
  wait(10s)
  expect counts(tab) is Counts { streams: 8, astray: 0, .. }
}

test "the operator makes calls, but rests after a person's request" {
  set_time_limit(8m)
  tab = open_board(8)
  tab.click("Operator")
  wait(1s)
  expect notice(tab).starts_with("Operator: Inputs ")

  tab.click("Mirror")
  wait(29s)
  expect notice(tab).starts_with("The top goes to the bottom")
  wait(2s)
  expect notice(tab).starts_with("Operator: ")
}

test "a pause stops the beads" {
  set_time_limit(8m)
  tab = open_board(8)
  tab.click("Pause")
  wait(5s)
  expect counts(tab) == Counts { streams: 6, delivered: 0, astray: 0 }

  tab.click("Play")
  wait(2s)
  expect counts(tab) == Counts { streams: 6, delivered: 42, astray: 0 }
}

test "it opens paused only for someone who has asked for reduced motion" {
  is_reduced = each(false, true)
  tab = open_tab("/")
  tab.set_reduced_motion(is_reduced)
  tab.reload()
  expect tab.is_visible("Play") == is_reduced
}

test "a browser with no WebGPU is told so" {
  expect open_tab("/").is_visible("This page needs WebGPU.")
}

test "the board is drawn again, as it was left, after the GPU is lost" {
  set_time_limit(8m)
  tab = open_board(8)
  tab.click("Mirror")
  wait(8s)
  tab.lose_gpu()
  wait(12s)
  draw_a_frame(tab)
  expect is_red(color_at(tab, layout_in(tab, 3).point(6, 7)))
}

test "the controls fit on a phone, and leave most of it to the board" {
  set_time_limit(8m)
  tab = open_board(8)
  tab.resize(390, 800)
  expect not tab.overflows_horizontally(css("footer"))
  expect tab.bounding_box(css("canvas")).height > 500.0
}

test "the controls are one row at 1,280 pixels, and all on the screen of an upright phone" {
  set_time_limit(8m)
  tab = open_board(8)
  tab.resize(1280, 720)
  groups = tab.bounding_boxes(css("main > footer > div"))
  expect groups.size == 4 and groups.all(group => (group.y - groups[0].y).abs() < 8.0)

  for width in [320, 360, 390] {
    tab.resize(width, 700)
    expect not tab.overflows_horizontally(css("main > footer"))
    for group in tab.bounding_boxes(css("main > footer > div")) {
      expect group.x >= 8.0 and group.x + group.width <= F64(width) - 8.0
      expect group.y + group.height <= 700.0
    }
  }
}

test "the notice and the hint aren't cut off on a tablet" {
  set_time_limit(8m)
  tab = open_board(8)
  tab.resize(1024, 768)
  tab.click("Fold")
  expect not tab.overflows_horizontally(css(".words p"))
}

// The operator's eighth move is a fold, which has the longest headline.
test "the longest notice fits above the board in any window" {
  set_time_limit(8m)
  tab = open_board(256)
  tab.click("Operator")
  wait(27s)
  tab.click("Pause")
  expect notice(tab).starts_with("Operator: The lower half turns over")

  upright = [320, 390, 400, 600, 899, 900, 1199, 1200, 1366, 1920].map(width => (width, 700))
  for (width, height) in upright + [(568, 320), (667, 375), (932, 430)] {
    tab.resize(width, height)
    (words, board) = (tab.bounding_box(css(".words")), tab.bounding_box(css("canvas")))
    expect not tab.overflows_horizontally(css(".words p"))
    expect words.y >= 0.0 and words.y + words.height <= board.y
  }
}

test "no run of presses and keys makes the page panic" {
  set_time_limit(8m)
  open_tab("/").run_random_steps(60)
}

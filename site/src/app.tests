import test_tabs { css, open_tab, wait }
import ./looking {
  Counts, along_wire, color_at, counts, drag_call, draw_a_frame, is_dark, is_red, label, layout_in,
  notice, open_board, point_at,
}

with test_tabs

test "the first screen has hundreds of streams, each in its color at both ends" {
  set_time_limit(8m)
  tab = open_board(256)
  tab.click("Mirror")
  wait(11s)
  draw_a_frame(tab)
  layout = layout_in(tab, 8)
  expect is_red(color_at(tab, along_wire(layout, 0, 3, 0.6)))
  expect is_red(color_at(tab, along_wire(layout, 15, 252, 0.4)))
  expect is_dark(color_at(tab, along_wire(layout, 0, 29, 0.6)))
  expect counts(tab).streams == 216
}

test "a busy jack is lit in its stream's color, and an idle one is hollow" {
  set_time_limit(8m)
  tab = open_board(8)
  tab.click("Mirror")
  wait(8s)
  draw_a_frame(tab)
  layout = layout_in(tab, 3)
  expect is_red(color_at(tab, layout.point(0, 0))) and is_red(color_at(tab, layout.point(6, 7)))
  expect is_dark(color_at(tab, layout.point(0, 3))) and is_dark(color_at(tab, layout.point(6, 4)))
}

test "the counts follow the traffic, and no bead goes astray" {
  set_time_limit(8m)
  tab = open_board(8)
  expect notice(tab) == "A new board, with 8 lines and 20 switches in 5 columns."

  // Two seconds have seven whole ticks in them, and each delivers six beads.
  wait(2s)
  expect counts(tab) == Counts { streams: 6, delivered: 42, astray: 0 }

  tab.type("Traffic", "8")
  tab.click("Scatter")
  wait(10s)
  expect counts(tab) is Counts { streams: 8, astray: 0, .. }
}

test "the operator makes calls, but rests after a person's request" {
  set_time_limit(8m)
  tab = open_board(8)
  tab.click("Operator")
  wait(1s)
  expect notice(tab).starts_with("Operator: Inputs ")

  tab.click("Mirror")
  wait(29s)
  expect notice(tab).starts_with("The top goes to the bottom")
  wait(2s)
  expect notice(tab).starts_with("Operator: ")
}

test "a pause stops the beads" {
  set_time_limit(8m)
  tab = open_board(8)
  tab.click("Pause")
  wait(5s)
  expect counts(tab) == Counts { streams: 6, delivered: 0, astray: 0 }

  tab.click("Play")
  wait(2s)
  expect counts(tab) == Counts { streams: 6, delivered: 42, astray: 0 }
}

test "it opens paused only for someone who has asked for reduced motion" {
  is_reduced = each(false, true)
  tab = open_tab("/")
  tab.set_reduced_motion(is_reduced)
  tab.reload()
  expect tab.is_visible("Play") == is_reduced
}

test "a browser with no WebGPU is told so" {
  expect open_tab("/").is_visible("This page needs WebGPU.")
}

test "the board is drawn again, as it was left, after the GPU is lost" {
  set_time_limit(8m)
  tab = open_board(8)
  tab.click("Mirror")
  wait(8s)
  tab.lose_gpu()
  wait(12s)
  draw_a_frame(tab)
  expect is_red(color_at(tab, layout_in(tab, 3).point(6, 7)))
}

test "no run of presses and keys makes the page panic" {
  set_time_limit(8m)
  open_tab("/").run_random_steps(60)
}

test "the README's first call goes as it says" {
  set_time_limit(8m)
  tab = open_board(8)
  drag_call(tab, 1, 4)
  expect notice(tab)
    == "Input 1 → output 4, trading with input 6. 3 switches flip, and 1 other stream makes way."

  for button in ["Explain", "Next"] { tab.click(button) }
  expect notice(tab)
    == "Flip 1 of 3: column 1, switch 1 is now crossed. Input 1 went into the upper half, but output 4 was fed from the lower. Input 2 moves too."

  for _ in 0..2 { tab.click("Next") }
  expect tab.is_visible("Broken: 0")

  for button in ["Close", "Undo"] { tab.click(button) }
  expect notice(tab) == "Undone. 3 switches flip, and 1 other stream makes way."
  wait(100ms)
  point_at(tab, layout_in(tab, 3).point(0, 0))
  expect label(tab).starts_with("Input 1 → output 7")
}

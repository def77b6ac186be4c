import test_tabs { BrowserTab, css, wait }
import ./layout { Layout }
import ./looking {
  Counts, counts, drag_call, jam_all_20_switches, label, layout_in, notice, open_board, point_at,
  switch_at, switch_label, tap,
}

with test_tabs

const refusal = "No way was found around the jammed switches, so nothing has changed."

fn dial(tab: BrowserTab, input: Int, output: Int) {
  tab.click("Dial a call")
  tab.type("Input", "{input}")
  tab.type("Output", "{output}")
  tab.click("Connect")
}

// It makes one call half a second after it's turned on.
fn let_the_operator_call(tab: BrowserTab) {
  tab.press("o")
  wait(700ms)
  tab.press("o")
}

// The output that pointing at an input names, if it's busy. Both are numbered from 1.
fn output_of(tab: BrowserTab, board: Layout, input: Int) -> Int? {
  point_at(tab, board.point(0, u32(input - 1)))
  words = label(tab)
  if words.starts_with("Input {input} is idle") { return none }
  rest = words.strip_prefix("Input {input} → output ") else panic("the label is {words}")
  rest.cut(' ').0.to_int()
}

fn inputs_of(board: Layout) -> List<Int> { List.filled_by(board.line_count(), line => line + 1) }

fn streams(tab: BrowserTab, board: Layout) -> Text {
  inputs_of(board)
    .filter_map(input => output_of(tab, board, input).map(output => "{input}→{output}"))
    .join(" ")
}

fn idle_inputs(tab: BrowserTab, board: Layout) -> List<Int> {
  inputs_of(board).filter(input => output_of(tab, board, input) is none)
}

test "a call and a hang-up last through every pattern" {
  set_time_limit(8m)
  tab = open_board(8)
  board = layout_in(tab, 3)
  expect streams(tab, board) == "1→7 2→8 3→1 5→3 6→4 7→5"

  tap(tab, board.point(0, 0))
  dial(tab, 8, 2)
  tab.click("Mirror")
  expect streams(tab, board) == "2→7 3→6 5→4 6→3 7→2 8→1"

  tab.click("Riffle")
  expect streams(tab, board) == "2→3 3→5 5→2 6→4 7→6 8→8"
  for pattern in ["Tartan", "Fold", "Scatter"] {
    tab.click(pattern)
    expect idle_inputs(tab, board) == [1, 4]
  }
}

test "a pattern leaves an empty board empty, and moves a lone stream" {
  set_time_limit(8m)
  tab = open_board(256)
  board = layout_in(tab, 8)
  tab.type("Traffic", "0")
  tab.click("Mirror")
  expect counts(tab).streams == 0

  dial(tab, 32, 200)
  tab.click("Mirror")
  expect output_of(tab, board, 32) == 225 and counts(tab).streams == 1
  tab.click("Straight")
  expect output_of(tab, board, 32) == 32 and counts(tab).streams == 1
}

test "with every switch jammed, a pattern is accepted only if the streams already follow it" {
  set_time_limit(8m)
  tab = open_board(8)
  board = layout_in(tab, 3)
  tab.click("Straight")
  jam_all_20_switches(tab, board)
  tap(tab, board.point(0, 0))

  tab.click("Mirror")
  expect notice(tab) == refusal
  expect streams(tab, board) == "2→2 3→3 5→5 6→6 7→7"

  tab.click("Straight")
  expect notice(tab).ends_with("level with it. No switch has to move.")
  expect streams(tab, board) == "2→2 3→3 5→5 6→6 7→7"
}

// Eight calls are one round, which ends in a pattern. operator.tests goes on to 80.
test "the operator hangs up only the inputs that its notices name" {
  set_time_limit(8m)
  tab = open_board(16)
  board = layout_in(tab, 4)
  tap(tab, board.point(0, 0))
  tap(tab, board.point(0, 15))
  var idle = idle_inputs(tab, board), hang_ups = 0
  expect idle == [1, 8, 12]

  for _ in 0..8 {
    let_the_operator_call(tab)
    was_idle = replace(edit idle, idle_inputs(tab, board))
    if notice(tab).contains("hangs up") {
      gone_idle = idle.filter(input => not was_idle.has(input))
      expect gone_idle is [input] and notice(tab).starts_with("Operator: Input {input} hangs up. ")
      hang_ups += 1
    } else {
      expect idle == was_idle
    }
  }

  expect hang_ups == 2 and notice(tab).starts_with("Operator: The lower half turns over")
}

// Its first call is a band, and only the band of inputs 25 to 32 has any streams.
test "the notice of a band tells of just the inputs that were sent" {
  set_time_limit(8m)
  busy = each(1, 3)
  tab = open_board(256)
  tab.type("Traffic", "0")
  for offset in 0..busy { dial(tab, 25 + offset, 200 + offset) }
  let_the_operator_call(tab)

  output = output_of(tab, layout_in(tab, 8), 25) else panic("input 25 is busy")
  words = if busy == 1 {
    "Input 25 → output {output}"
  } else {
    "3 of inputs 25–32 → outputs {output}–{output + 7}"
  }

  expect notice(tab).starts_with("Operator: {words}. ")
}

const opening_streams = "1→7 2→8 3→1 5→3 6→4 7→5"

test "an undo puts the streams and the switches back, so the same call does the same again" {
  set_time_limit(8m)
  tab = open_board(8)
  board = layout_in(tab, 3)
  expect tab.is_disabled("Undo")
  drag_call(tab, 1, 4)
  wait(each(0s, 8s))
  expect not tab.is_disabled("Undo")

  tab.press("u")
  expect notice(tab) == "Undone. 3 switches flip, and 1 other stream makes way."
  expect streams(tab, board) == opening_streams and tab.is_disabled("Undo")

  wait(8s)
  expect switch_label(tab, board, 1, 1) == "A straight switch. Click to jam it"
  expect switch_label(tab, board, 5, 4) == "A straight switch. Click to jam it"
  expect switch_label(tab, board, 3, 4) == "A crossed switch. Click to jam it"
  expect counts(tab) is Counts { streams: 6, astray: 0, .. }

  drag_call(tab, 1, 4)
  expect notice(tab)
    == "Input 1 → output 4, trading with input 6. 3 switches flip, and 1 other stream makes way."
}

test "an undo goes back one step and no further" {
  set_time_limit(8m)
  tab = open_board(8)
  drag_call(tab, 1, 4)
  drag_call(tab, 3, 2)
  for _ in 0..2 { tab.press("u") }
  expect notice(tab) == "Undone. 1 switch flips."
  expect streams(tab, layout_in(tab, 3)) == "1→4 2→8 3→1 5→3 6→7 7→5"
}

test "an undo brings back a stream that was hung up, and hangs up one that was started" {
  set_time_limit(8m)
  tab = open_board(8)
  board = layout_in(tab, 3)
  tap(tab, board.point(0, 1))
  tab.click("Undo")
  expect notice(tab) == "Undone. No switch has to move." and output_of(tab, board, 2) == 8

  drag_call(tab, 4, 6)
  tab.click("Undo")
  expect notice(tab) == "Undone. 1 switch flips." and output_of(tab, board, 4) is none
  expect counts(tab).streams == 6

  // The keys still work, though the button that had the keyboard is now disabled.
  dial(tab, 8, 2)
  tab.click("Undo")
  tab.press("p")
  expect streams(tab, board) == opening_streams and tab.is_visible("Play")
}

test "changes of traffic are taken back together, but not with a click on an input" {
  tab = open_board(8)
  board = layout_in(tab, 3)
  for traffic in ["4", "2"] { tab.type("Traffic", traffic) }
  tab.click("Undo")
  expect notice(tab) == "Undone. No switch has to move."
  expect streams(tab, board) == opening_streams and tab.value("Traffic") == "6"

  tab.type("Traffic", "5")
  tap(tab, board.point(0, 0))
  tab.type("Traffic", "2")
  tab.press_in("Traffic", "u")
  expect streams(tab, board) == "2→8 3→1 5→3 6→4"
}

test "an undo passes over a request that changed nothing, and a new board has none" {
  set_time_limit(8m)
  tab = open_board(256)
  for _ in 0..2 { tab.click("Mirror") }
  tab.click("Undo")
  expect notice(tab) == "Undone. 732 switches flip."
  tab.click("Mirror")
  expect notice(tab).ends_with(". 732 switches flip.")
  tab.click("16 lines")
  expect tab.is_disabled("Undo")
}

test "the operator's request can be undone, and it then rests" {
  set_time_limit(8m)
  tab = open_board(8)
  tab.press("o")
  expect test_tabs.becomes_true(30s, () => not tab.is_disabled("Undo"))
  expect notice(tab).starts_with("Operator: ")

  tab.press("u")
  news = notice(tab)
  expect news.starts_with("Undone. ") and tab.attribute(css(".notice"), "aria-live") == "polite"
  wait(29s)
  expect notice(tab) == news and streams(tab, layout_in(tab, 3)) == opening_streams
  wait(2s)
  expect notice(tab).starts_with("Operator: ")
}

test "Undo is disabled while a switch that it needs is jammed" {
  tab = open_board(8)
  board = layout_in(tab, 3)
  drag_call(tab, 1, 4)
  tap(tab, switch_at(board, 1, 1))
  tab.press("u")
  expect tab.is_disabled("Undo") and notice(tab).starts_with("1 switch is jammed")
  expect output_of(tab, board, 1) == 4

  // The call didn't flip this one, and its jam outlasts the undo.
  tab.click("Repair")
  tap(tab, switch_at(board, 1, 4))
  tab.click("Undo")
  expect streams(tab, board) == opening_streams
  expect switch_label(tab, board, 1, 4) == "Jammed straight. Click to free it"
}

fn has_nothing_to_undo_or_explain(tab: BrowserTab) -> Bool {
  tab.is_disabled("Undo") and tab.is_disabled("Explain")
}

test "a refused call is foreseen by its label, and leaves nothing to undo or explain" {
  set_time_limit(8m)
  tab = open_board(8)
  board = layout_in(tab, 3)
  tap(tab, switch_at(board, 3, 2))
  point_at(tab, board.point(0, 0))
  tab.pointer_down()
  point_at(tab, board.point(6, 2))
  expect label(tab)
    == "Input 1 → output 3, trading with input 5 The jammed switches are in the way."

  tab.pointer_up()
  expect notice(tab) == refusal and has_nothing_to_undo_or_explain(tab)
}

test "the operator rests after a refused call, but not after a jam" {
  set_time_limit(8m)
  has_call = each(true, false)
  tab = open_board(8)
  tab.click("Operator")
  tap(tab, switch_at(layout_in(tab, 3), 3, 2))
  if has_call {
    drag_call(tab, 1, 3)
    expect notice(tab) == refusal and has_nothing_to_undo_or_explain(tab)
    wait(29s)
    expect notice(tab) == refusal
    wait(2s)
  } else {
    expect notice(tab).starts_with("1 switch is jammed")
    wait(1s)
  }

  expect notice(tab).starts_with("Operator: ")
}

test "less traffic flips no switch, so it can be undone but not explained" {
  set_time_limit(8m)
  tab = open_board(8)
  tab.type("Traffic", "4")
  expect notice(tab) == "Streams on 4 of the 8 lines. No switch has to move."
  expect streams(tab, layout_in(tab, 3)) == "1→7 2→8 5→3 6→4"
  expect tab.is_enabled("Undo") and tab.is_disabled("Explain")
}

test "dialing a call that's already made leaves nothing to undo or explain" {
  tab = open_board(8)
  tab.press("d")
  expect tab.is_visible("The lines are numbered from 1 at the top to 8.")
  tab.type("Input", "1")
  tab.type("Output", "7")
  tab.click("Connect")
  expect notice(tab) == "Input 1 → output 7. No switch has to move."
  expect has_nothing_to_undo_or_explain(tab)
}

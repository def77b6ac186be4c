import test_tabs { BrowserTab, css, wait }
import ./looking {
  Counts, answer, counts, drag, drag_call, explain, hint, jam_all_20_switches, label, layout_in,
  notice, open_board, point_at, switch_at, tap,
}

with test_tabs

fn broken(tab: BrowserTab) -> Text { tab.texts(css(".broken")).join("") }

fn is_explaining(tab: BrowserTab) -> Bool { tab.count(css(".stepper")) == 1 }

// Presses Next through three flips.
fn four_steps(tab: BrowserTab) -> List<Text> {
  var steps: List<Text> = ["{notice(tab)} {broken(tab)}"]
  for _ in 0..3 {
    tab.click("Next")
    steps.push("{notice(tab)} {broken(tab)}")
  }

  steps
}

const trade_of_1_and_6: List<Text> = [
  "Input 1 → output 4, trading with input 6. 3 switches flip, and 1 other stream makes way. Broken: 2",
  "Flip 1 of 3: column 1, switch 1 is now crossed. Input 1 went into the upper half, but output 4 was fed from the lower. Input 2 moves too. Broken: 3",
  "Flip 2 of 3: column 5, switch 4 is now crossed. Input 2 went into the upper half, but output 8 was fed from the lower. Input 6 moves too. Broken: 2",
  "Flip 3 of 3: column 3, switch 4 is now straight. That joins input 1 to output 4. Input 6 moves too. Broken: 0",
]

test "a new board has nothing to explain, and then a call has its chain of conflicts" {
  tab = open_board(8)
  explain(tab)
  expect tab.is_disabled("Explain") and not is_explaining(tab)

  drag_call(tab, 1, 4)
  explain(tab)
  expect four_steps(tab) == trade_of_1_and_6
  tab.click("Back")
  expect "{notice(tab)} {broken(tab)}" == trade_of_1_and_6[2]
}

test "an undo closes an explanation, and Explain passes over it" {
  tab = open_board(8)
  drag_call(tab, 1, 4)
  explain(tab)
  tab.press("u")
  expect not is_explaining(tab)
  expect notice(tab) == "Undone. 3 switches flip, and 1 other stream makes way."

  // There's nothing left to undo, so U leaves it open.
  explain(tab)
  tab.press("u")
  expect four_steps(tab) == trade_of_1_and_6
}

test "a clear path is explained from the outer columns inward" {
  tab = open_board(8)
  drag_call(tab, 2, 5)
  explain(tab)
  expect four_steps(tab) == [
    "Input 2 → output 5, trading with input 7. 3 switches flip. Broken: 2",
    "Flip 1 of 3: column 1, switch 4 is now crossed. It's on a clear path for input 7. Broken: 2",
    "Flip 2 of 3: column 5, switch 3 is now crossed. It's on a clear path for input 2. Broken: 2",
    "Flip 3 of 3: column 4, switch 4 is now crossed. It's on a clear path for input 2. Input 7 moves too. Broken: 0",
  ]
}

test "a second try has more steps than the notice has flips" {
  tab = open_board(8)
  tap(tab, switch_at(layout_in(tab, 3), 3, 3))
  drag_call(tab, 2, 6)
  explain(tab)
  expect four_steps(tab) == [
    "Input 2 → output 6. 1 switch flips. Broken: 1",
    "Flip 1 of 3: column 2, switch 3 is now straight. Input 2 went into the lower half, but output 6 was fed from the upper. Broken: 1",
    "Flip 2 of 3: column 2, switch 3 is now crossed. A jam blocked input 2, so it tries the other half. Broken: 1",
    "Flip 3 of 3: column 4, switch 4 is now crossed. Input 2 went into the lower half, but output 6 was fed from the upper. Broken: 0",
  ]
}

test "a hang-up, jams and a refusal leave the explanation as it was, and a new board ends it" {
  set_time_limit(8m)
  tab = open_board(8)
  board = layout_in(tab, 3)
  drag_call(tab, 1, 4)
  tap(tab, board.point(0, 1))
  jam_all_20_switches(tab, board)
  tab.click("Mirror")
  expect notice(tab) == report.refusal

  tab.click("Explain")
  expect four_steps(tab) == trade_of_1_and_6
  tab.click("16 lines")
  expect notice(tab).starts_with("A new board, with 16 lines")
  expect tab.is_disabled("Explain") and not is_explaining(tab)
}

test "a mirror on 256 lines has all 732 of its flips, and Play takes one every three seconds" {
  set_time_limit(8m)
  tab = open_board(256)
  tab.click("Mirror")
  tab.click("Explain")
  tab.press_in("Step", "end")
  last = notice(tab)
  expect last.starts_with("Flip 732 of 732: ") and broken(tab) == "Broken: 0"
  tab.press_in("Next", "enter")
  expect notice(tab) == last and tab.is_focused("Next")

  tab.type("Step", "0")
  tab.click("Play")
  wait(10s)
  expect notice(tab).starts_with("Flip 3 of 732: ") and tab.value("Step") == "3"

  // A move by hand stops it, and so does the last step.
  tab.type("Step", "730")
  wait(4s)
  expect notice(tab).starts_with("Flip 730 of ")
  tab.click("Play")
  wait(6100ms)
  expect notice(tab) == last and tab.is_visible("Play")
}

test "the beads and the operator's rest stand still, and then go on" {
  set_time_limit(8m)
  tab = open_board(8)
  tab.press("o")
  drag_call(tab, 1, 4)
  wait(1s)
  (before, news) = (counts(tab), notice(tab))
  expect before == Counts { streams: 6, delivered: 18, astray: 0 }
  tab.click("Explain")
  for button in ["Next", "Next", "Back", "Next", "Next", "Back"] {
    tab.click(button)
    wait(10s)
  }

  tab.click("Close")
  expect counts(tab) == before and notice(tab) == news

  // This is what two seconds deliver when there's no explanation between them.
  wait(1s)
  expect counts(tab) == Counts { streams: 6, delivered: 42, astray: 0 }
  wait(27500ms)
  expect notice(tab) == news
  wait(1s)
  expect notice(tab).starts_with("Operator: ") and counts(tab).astray == 0
}

test "a board that was paused is still paused afterward" {
  set_time_limit(8m)
  tab = open_board(8)
  tab.click("Pause")
  drag_call(tab, 1, 4)
  explain(tab)
  tab.click("Play")
  wait(4s)
  expect notice(tab).starts_with("Flip 1 of 3")
  tab.press("escape")
  wait(4s)
  expect not is_explaining(tab) and tab.is_visible("Play") and counts(tab).delivered == 0
}

test "the traffic's and the operator's requests are explained too, and a screen reader hears it" {
  set_time_limit(8m)
  tab = open_board(256)
  is_operators = each(false, true)
  if is_operators { tab.press("o") } else { tab.type("Traffic", "256") }
  wait(1s)
  news = notice(tab)
  expect news.starts_with(if is_operators { "Operator: " } else { "Streams on 256 " })

  explain(tab)
  expect is_explaining(tab) and notice(tab) == news
  expect tab.attribute(css(".notice"), "aria-live") == "polite"
}

test "zoom and help leave it open, and every other control closes it" {
  set_time_limit(8m)
  tab = open_board(8)
  drag_call(tab, 1, 4)
  explain(tab)
  tab.click("Next")
  for button in ["Zoom in", "Show all", "How it works"] { tab.click(button) }
  expect tab.has_text(css("dialog"), "Explain, or E, ")
  tab.press("escape")
  expect tab.count(css("dialog")) == 0 and notice(tab).starts_with("Flip 1 of 3")

  for button in ["Mirror", "Operator", "Pause", "Play the board", "Traffic", "Dial a call"] {
    explain(tab)
    expect is_explaining(tab) and tab.value("Step") == "0"
    if button == "Traffic" { tab.type(button, "3") } else { tab.click(button) }
    expect not is_explaining(tab)
  }

  expect counts(tab).streams == 3 and tab.is_visible("Connect")
}

test "a click on an input goes to its next flip, and nothing on the board makes a call or a jam" {
  set_time_limit(8m)
  tab = open_board(8)
  drag_call(tab, 1, 4)
  explain(tab)
  board = layout_in(tab, 3)
  for flip in [2, 3, 2] {
    tap(tab, board.point(0, 5))
    expect notice(tab).starts_with("Flip {flip} of 3") and answer(tab) == ""
  }

  tap(tab, board.point(0, 2))
  expect notice(tab).starts_with("Flip 2 of 3") and answer(tab) == "No flip moves input 3."
  expect hint(tab) == "Input 3 → output 1" and label(tab) == ""

  tap(tab, switch_at(board, 2, 1))
  drag(tab, board.point(0, 2), board.point(6, 1))
  drag(tab, board.point(6, 0), board.point(6, 5))
  expect notice(tab).starts_with("Flip 2 of 3")
  tab.click("Next")
  expect answer(tab) == ""

  tab.click("Close")
  wait(100ms)
  point_at(tab, layout_in(tab, 3).point(0, 2))
  expect label(tab) == "Input 3 → output 1" and tab.is_disabled("Repair")
  expect notice(tab).starts_with("Input 1 → output 4, ")
}

test "the hint tells of the input that's pointed at, and a pattern brings the board back" {
  set_time_limit(8m)
  tab = open_board(8)
  drag_call(tab, 1, 4)
  tab.hover(css("h1"))
  explain(tab)
  expect hint(tab) == "Click an input to go to its next flip."
  point_at(tab, layout_in(tab, 3).point(0, 3))
  expect hint(tab) == "Input 4 is idle"

  tab.click("Riffle")
  expect not is_explaining(tab) and tab.is_focused(css("canvas"))
  expect notice(tab) == "The two halves are interleaved, as cards are. 7 switches flip."
}

test "the keys reach every step, every input and the way out" {
  set_time_limit(8m)
  tab = open_board(8)
  drag_call(tab, 1, 4)
  explain(tab)
  tab.press("right")
  expect tab.is_focused("Step") and notice(tab).starts_with("Flip 1 of 3")

  for button in ["Next", "Play", "Back", css("canvas")] {
    tab.press("shift+tab")
    expect tab.is_focused(button)
  }

  for _ in 0..5 { tab.press("down") }
  expect hint(tab) == "Input 6 → output 7"
  for (key, flip) in [("enter", 2), ("space", 3), ("right", 3), ("enter", 3), ("space", 3)] {
    tab.press(key)
    expect notice(tab).starts_with("Flip {flip} of 3")
  }

  tab.press_in("Close", "enter")
  expect not is_explaining(tab) and tab.is_focused(css("canvas")) and tab.is_disabled("Repair")
}

test "the page's keys work from the slider, and Escape does under the button's tooltip" {
  set_time_limit(8m)
  tab = open_board(8)
  drag_call(tab, 1, 4)
  tab.hover("Explain")
  wait(2s)
  tab.click("Explain")
  wait(2s)
  tab.press("escape")
  expect not is_explaining(tab)

  explain(tab)
  for key in ["end", "e"] { tab.press(key) }
  expect tab.value("Step") == "0" and tab.is_focused("Step")
  tab.press("?")
  expect tab.count(css("dialog")) == 1 and is_explaining(tab)
  for key in ["escape", "p"] { tab.press(key) }
  expect not is_explaining(tab) and tab.is_visible("Play")
}

test "after a key has closed an explanation, the arrows move the cursor" {
  set_time_limit(8m)
  keys = each("u", "p", "o", "r", "d escape")
  tab = open_board(8)
  drag_call(tab, 1, 4)
  tab.hover(css("h1"))
  explain(tab)
  for key in keys.split(' ') { tab.press(key) }
  tab.press("down")
  expect label(tab) == "Input 2 → output 8"
  if keys == "u" {
    expect notice(tab) == "Undone. 3 switches flip, and 1 other stream makes way."
  }
}

// Tests that the words and the controls fit the screen. The sizes are listed in looking.tests.
import test_tabs { BrowserTab, css, wait }
import ./looking {
  Screen, answer, drag_call, explain, is_within, laptop, layout_in, notice, open_board, open_page,
  phone, resize, sideways_phones, tablet, tap, upright_phones, upright_widths, windows,
}
import ./report
import ./requests { explain_mirror }

with test_tabs

const controls = "main button, main input"

fn expect_controls_to_fit(tab: BrowserTab, screen: Screen) {
  boxes = tab.bounding_boxes(css(controls))
  for at, box in boxes {
    expect is_within(box, screen.box())
    expect not boxes[..at].any(other => other.overlaps(box))
  }
}

test "on an upright phone, every control is on the screen, and so are an explanation's" {
  set_time_limit(8m)
  screen = each(upright_phones)
  tab = open_board(8, screen: screen)
  expect_controls_to_fit(tab, screen)

  drag_call(tab, 1, 4)
  tab.tap("Explain")
  expect tab.is_visible("Next")
  expect_controls_to_fit(tab, screen)
}

test "on a phone on its side, Explain, Undo and the help are in sight from the start" {
  set_time_limit(8m)
  screen = each(sideways_phones)
  tab = open_page(screen)
  for name in ["Explain", "Undo", "How it works"] {
    expect is_within(tab.bounding_box(name), screen.box())
  }
}

// A browser's own bars can leave an upright phone shorter than the largest one on its side.
test "upright, at any width and height, every control is whole and at its full height" {
  set_time_limit(8m)
  is_explaining = each(false, true)
  tab = open_board(256, screen: phone(1366, 1024))
  tab.click("Mirror")
  if is_explaining { tab.press("e") }
  full_heights = tab.bounding_boxes(css(controls)).map(box => box.height)
  expect tab.bounding_box("Explain").height == 44.0 and tab.bounding_box("Undo").height == 44.0

  for width in upright_widths {
    for height in [max(width + 1, 460), width * 2] {
      tab.resize(width, height)
      expect_controls_to_fit(tab, phone(width, height))
      expect tab.bounding_boxes(css(controls)).map(box => box.height) == full_heights
      expect not tab.overflows_horizontally(css("main button, main label, main p"))
    }
  }
}

test "on its side, a swipe brings in each of the other controls" {
  set_time_limit(8m)
  screen = each(sideways_phones)
  tab = open_page(screen)
  var seen = Set<Int>()
  for _ in 0..8 {
    for at, box in tab.bounding_boxes(css(controls)) {
      if is_within(box, screen.box()) { seen.add(at) }
    }

    tab.finger_down(css("main > footer"), 300.0, 8.0)
    tab.finger_move(css("main > footer"), 100.0, 8.0)
    tab.finger_up()
  }

  expect seen.size == tab.count(css(controls))
}

test "the controls fit on a phone, and leave most of it to the board" {
  set_time_limit(8m)
  tab = open_board(8)
  tab.resize(390, 800)
  expect not tab.overflows_horizontally(css("footer"))
  expect tab.bounding_box(css("canvas")).height > 500.0
}

test "the controls are one row at 1,280 pixels, and all on the screen of an upright phone" {
  set_time_limit(8m)
  tab = open_board(8)
  resize(tab, laptop)
  groups = tab.bounding_boxes(css("main > footer > div"))
  expect groups.size == 4 and groups.all(group => (group.y - groups[0].y).abs() < 8.0)

  for screen in windows.filter(screen => screen.width < 400) {
    resize(tab, screen)
    expect not tab.overflows_horizontally(css("main > footer"))
    for group in tab.bounding_boxes(css("main > footer > div")) {
      expect group.x >= 8.0 and group.x + group.width <= F64(screen.width) - 8.0
      expect group.y + group.height <= F64(screen.height)
    }
  }
}

test "the notice and the hint aren't cut off on a tablet" {
  set_time_limit(8m)
  tab = open_board(8)
  resize(tab, tablet)
  tab.click("Fold")
  expect not tab.overflows_horizontally(css(".words p"))
}

// The operator's eighth move is a fold, which has the longest headline.
test "the longest notice fits above the board in any window" {
  set_time_limit(8m)
  tab = open_board(256)
  tab.click("Operator")
  wait(27s)
  tab.click("Pause")
  expect notice(tab).starts_with("Operator: The lower half turns over")

  for screen in windows {
    resize(tab, screen)
    (words, board) = (tab.bounding_box(css(".words")), tab.bounding_box(css("canvas")))
    expect not tab.overflows_horizontally(css(".words p"))
    expect words.y >= 0.0 and words.y + words.height <= board.y
  }
}

// It takes the step that has the longest words. Input 30 is idle.
test "the words and the controls fit round the board in any window, and it doesn't move" {
  set_time_limit(8m)
  tab = open_board(256)
  tab.click("Mirror")
  explain(tab)
  mirror = explain_mirror(8)
  longest = List.filled_by(733, at => at).max_by(at => report.step_words(mirror, at).size)

  for screen in windows {
    resize(tab, screen)
    tab.type("Step", "0")
    board = tab.bounding_box(css("canvas"))
    tab.type("Step", "{longest else panic("there are steps")}")
    wait(100ms)
    tap(tab, layout_in(tab, 8).point(0, 29))
    expect answer(tab) == "No flip moves input 30." and tab.bounding_box(css("canvas")) == board

    text = tab.bounding_box(css(".words"))
    expect text.y >= 0.0
      and text.y + text.height <= board.y
      and board.height > F64(screen.height) * 0.45
    expect not tab.overflows_horizontally(css(".words p, .stepper, .broken"))
    expect tab.bounding_box(css(".stepper")).y >= board.y + board.height
    expect tab.bounding_box("Step").width > 180.0
  }
}

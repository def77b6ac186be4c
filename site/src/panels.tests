import test_tabs { BrowserTab, css, wait }
import ./looking {
  Screen, drag_call, is_within, open_board, open_page, phone, sideways_phones, upright_phones,
}

with test_tabs

const controls = "main button, main input"

fn expect_controls_to_fit(tab: BrowserTab, screen: Screen) {
  boxes = tab.bounding_boxes(css(controls))
  for at, box in boxes {
    expect is_within(box, screen.box())
    expect not boxes[..at].any(other => other.overlaps(box))
  }
}

test "on an upright phone, every control is on the screen, and so are an explanation's" {
  set_time_limit(8m)
  screen = each(upright_phones)
  tab = open_board(8, screen: screen)
  expect_controls_to_fit(tab, screen)

  drag_call(tab, 1, 4)
  tab.tap("Explain")
  expect tab.is_visible("Next")
  expect_controls_to_fit(tab, screen)
}

test "on a phone on its side, Explain, Undo and the help are in sight from the start" {
  set_time_limit(8m)
  screen = each(phone(667, 375), phone(844, 390), phone(932, 430))
  tab = open_page(screen)
  for name in ["Explain", "Undo", "How it works"] {
    expect is_within(tab.bounding_box(name), screen.box())
  }
}

// A browser's own bars can leave an upright phone shorter than the largest one on its side.
test "upright, at any width and height, every control is whole and at its full height" {
  set_time_limit(8m)
  is_explaining = each(false, true)
  tab = open_board(256, screen: phone(1366, 1024))
  tab.click("Mirror")
  if is_explaining { tab.press("e") }
  full_heights = tab.bounding_boxes(css(controls)).map(box => box.height)
  expect tab.bounding_box("Explain").height == 44.0 and tab.bounding_box("Undo").height == 44.0

  widths = List.filled_by(14, at => 320 + at * 10) + [339, 375, 399, 559, 560, 768, 899, 900]
  for width in widths {
    for height in [max(width + 1, 460), width * 2] {
      tab.resize(width, height)
      expect_controls_to_fit(tab, phone(width, height))
      expect tab.bounding_boxes(css(controls)).map(box => box.height) == full_heights
      expect not tab.overflows_horizontally(css("main button, main label, main p"))
    }
  }
}

test "on its side, the main controls are in sight, and a swipe brings in each of the others" {
  set_time_limit(8m)
  screen = each(sideways_phones)
  tab = open_page(screen)
  expect ["Explain", "Undo", "How it works"].all(
    name => is_within(tab.bounding_box(name), screen.box())
  )

  var seen = Set<Int>()
  for _ in 0..8 {
    for at, box in tab.bounding_boxes(css(controls)) {
      if is_within(box, screen.box()) { seen.add(at) }
    }

    tab.finger_down(css("main > footer"), 300.0, 8.0)
    tab.finger_move(css("main > footer"), 100.0, 8.0)
    tab.finger_up()
  }

  expect seen.size == tab.count(css(controls))
}

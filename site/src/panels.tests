import test_tabs { BrowserTab, css, wait }
import ./looking { Screen, call, is_within, open_board, open_page, phone, upright_phones }

with test_tabs

const controls = "main button, main input"

fn expect_controls_to_fit(tab: BrowserTab, screen: Screen) {
  boxes = tab.bounding_boxes(css(controls))
  for at, box in boxes {
    expect is_within(box, screen.box())
    expect not boxes[..at].any(other => other.overlaps(box))
  }
}

test "on an upright phone, every control is on the screen, and so are an explanation's" {
  set_time_limit(8m)
  screen = each(upright_phones)
  tab = open_board(8, screen: screen)
  expect_controls_to_fit(tab, screen)

  call(tab, 1, 4)
  tab.tap("Explain")
  expect tab.is_visible("Next")
  expect_controls_to_fit(tab, screen)
}

test "on a phone on its side, Explain, Undo and the help are in sight from the start" {
  set_time_limit(8m)
  screen = each(phone(667, 375), phone(844, 390), phone(932, 430))
  tab = open_page(screen)
  for name in ["Explain", "Undo", "How it works"] {
    expect is_within(tab.bounding_box(name), screen.box())
  }
}

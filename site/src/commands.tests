import test_tabs { BrowserTab, css, open_tab, role, wait }
import ./looking {
  counts, is_within, laptop, notice, open_page, phone, sideways_phones, tablet, upright_phones,
  window,
}

with test_tabs

test "a call can be dialed, but not to a line that isn't there or so as to cut someone off" {
  tab = open_tab("/")
  tab.click("8 lines")
  tab.press("d")
  tab.type("Input", "4")
  tab.type("Output", "9")
  expect tab.is_disabled("Connect")

  tab.type("Output", "1")
  expect tab.is_disabled("Connect")
  expect tab.is_visible("Output 1 is busy, and input 4 has no output to trade for it.")
  tab.press_in("Output", "enter")
  expect notice(tab).starts_with("A new board") and counts(tab).streams == 6

  tab.type("Output", "2")
  tab.click("Connect")
  expect notice(tab).starts_with("Input 4 → output 2. ")
  expect tab.count(css("dialog")) == 0 and counts(tab).streams == 7
}

test "the keys pause, turn off the operator and open the help" {
  tab = open_tab("/")
  tab.press("p")
  tab.press("o")
  expect tab.is_visible("Play") and not tab.is_checked("Operator")
  tab.press("?")
  expect tab.texts(css("dialog h2")) == ["How it works"]
  expect tab.has_text(css("dialog"), "Undo, or U, ") and tab.is_visible("Undo the latest request")
}

fn dialog_shows(tab: BrowserTab, target: Str) -> Bool {
  is_within(tab.bounding_box(target), tab.bounding_box(css("dialog")))
}

test "the help opens at its title and first words, even after it was read to the end" {
  set_time_limit(8m)
  tab = open_page(each(laptop, phone(390, 844), phone(320, 568)))
  (title, opening) = (css("dialog h2"), css("dialog p:first-of-type"))
  tab.press("?")
  expect tab.has_text(title, "How it works") and dialog_shows(tab, title)
  expect tab.has_text(opening, "This is a Benes network.") and dialog_shows(tab, opening)

  tab.press("end")
  wait(1s)
  expect dialog_shows(tab, "Close") and not dialog_shows(tab, title)

  tab.press("escape")
  tab.click("How it works")
  expect dialog_shows(tab, title) and dialog_shows(tab, opening)
}

// It presses every command's key, so a dialog that's added later is tried too.
test "on any screen, each dialog opens at its top, and a wheel, a finger or keys reach its end" {
  set_time_limit(8m)
  screen = each(upright_phones + sideways_phones + [tablet, window(1920, 1080)])
  tab = open_page(screen)
  (box, first, last) = (css("dialog"), css("dialog h2"), css("dialog footer"))
  var dialogs = 0
  for command in commands {
    tab.press(command.keys)
    if tab.count(box) == 0 { continue }
    dialogs += 1
    for means in ["wheel", "finger", "keys"] {
      expect is_within(tab.bounding_box(box), screen.box()) and dialog_shows(tab, first)
      for _ in 0..12 {
        if dialog_shows(tab, last) { break }
        scroll_dialog(tab, means)
      }

      expect dialog_shows(tab, last)
      for key in ["escape", command.keys] { tab.press(key) }
    }

    tab.press("escape")
  }

  expect dialogs == 2
}

fn scroll_dialog(tab: BrowserTab, means: Str) {
  box = css("dialog")
  match means {
    "wheel" => tab.scroll_by(box, 0.0, 400.0)
    "finger" => {
      tab.finger_down(box, 10.0, tab.bounding_box(box).height - 10.0)
      tab.finger_move(box, 10.0, 10.0)
      tab.finger_up()
    }
    else => tab.press("pagedown")
  }

  wait(500ms)
}

// It has a jam too, so that Repair is enabled.
fn open_explanation() -> BrowserTab {
  tab = open_tab("/")
  for button in ["8 lines", "Mirror"] { tab.click(button) }
  tab.focus(css("canvas"))
  for key in ["right", "right", "right", "enter", "e"] { tab.press(key) }
  expect tab.is_focused("Step") and tab.is_enabled("Repair") and tab.is_enabled("Undo")
  tab
}

test "whichever key closes an explanation, from wherever, the keyboard ends up on the board" {
  set_time_limit(8m)
  place = each(
    css("canvas"),
    "Step",
    "Next",
    "Close",
    "16 lines",
    "Fold",
    "Traffic",
    "Operator",
    "Explain",
    "Undo",
    "Dial a call",
    "Repair",
    "Pause",
    "How it works",
    "Zoom in",
  )
  key = each(commands.map(command => "{command.keys}") + ["enter", "space", "right"])
  tab = open_explanation()
  tab.focus(place)

  // A tooltip takes the first Escape for itself.
  if key == "escape" and tab.count(role(:tooltip)) == 1 { tab.press(key) }
  tab.press(key)
  if tab.count(css("dialog")) == 1 { tab.press("escape") }

  is_closed = tab.count(css(".stepper")) == 0
  if key is "d" | "u" | "p" | "o" | "r" | "escape" { expect is_closed }

  // Traffic keeps it, so that the next arrow goes on turning it.
  is_turning_traffic = place == "Traffic" and key == "right"
  expect tab.is_focused(if is_closed and not is_turning_traffic { css("canvas") } else { place })
}

test "however the dial closes, the keyboard goes back, or to the board after an explanation" {
  (was_explaining, way_out) = (each(false, true), each("Cancel", "Connect", "enter"))
  tab = open_explanation()
  if not was_explaining { tab.press("escape") }
  tab.press_in("Dial a call", "enter")
  expect tab.is_focused("Input")
  tab.type("Input", "1")
  tab.type("Output", "2")
  if way_out == "enter" { tab.press(way_out) } else { tab.click(way_out) }
  expect tab.is_focused(if was_explaining { css("canvas") } else { "Dial a call" })
}

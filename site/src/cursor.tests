import test_tabs { BrowserTab, css }
import ./looking { label, layout_in, notice, open_board, phone, point_at, switch_at }

with test_tabs

fn press_keys(tab: BrowserTab, keys: Str) {
  for key in keys.split(' ') { tab.press(key) }
}

test "the keyboard alone can hang up, call, jam and free" {
  tab = open_board(8)
  tab.press_in("8 lines", "shift+tab")
  expect tab.is_focused(css("canvas"))

  press_keys(tab, "down")
  expect label(tab) == "Input 2 → output 8"
  press_keys(tab, "enter")
  expect notice(tab).starts_with("Input 2 hangs up")
  press_keys(tab, "enter")
  expect notice(tab).starts_with("Input 2 → output ")

  press_keys(tab, "right enter")
  expect notice(tab).starts_with("1 switch is jammed") and label(tab).ends_with("free it")
  press_keys(tab, "enter")
  expect notice(tab).starts_with("Every switch is free")
}

test "the keyboard can drag, with a preview, and can abandon the drag" {
  tab = open_board(8)
  cost = "3 switches flip, and 1 other stream makes way."
  tab.focus(css("canvas"))
  press_keys(tab, "home space down escape")
  expect label(tab) == "" and notice(tab).starts_with("A new board")

  press_keys(tab, "home up space down down down")
  expect label(tab) == "Input 1 → output 4, trading with input 6 {cost}"
  press_keys(tab, "space")
  expect notice(tab) == "Input 1 → output 4, trading with input 6. {cost}"
}

test "the mouse takes over from the keyboard, and lets go of the stream that it held" {
  tab = open_board(8)
  tab.focus(css("canvas"))
  press_keys(tab, "home space down")
  expect label(tab).starts_with("Input 1 → output 2")

  point_at(tab, layout_in(tab, 3).point(0, 2))
  expect label(tab) == "Input 3 → output 1" and notice(tab).starts_with("A new board")
}

test "the keyboard can bring any part of a zoomed board into view" {
  tab = open_board(32)
  for _ in 0..3 { tab.click("Zoom in") }
  expect tab.count(css(".jack-number")) == 0

  tab.focus(css("canvas"))
  press_keys(tab, "home")
  expect tab.texts(css(".jack-number.leftward")).has("1")
  press_keys(tab, "end pagedown pagedown")
  expect tab.texts(css(".jack-number")).has("32") and tab.count(css(".jack-number.leftward")) == 0
}

// The keys go down each post and back up, and the pointer then visits the same places.
test "the keys reach every jack and switch, and tell what pointing at it does" {
  set_time_limit(8m)
  tab = open_board(8)
  board = layout_in(tab, 3)
  var by_keys = List<Text>(), by_pointer = List<Text>()
  tab.focus(css("canvas"))
  press_keys(tab, "home")
  for post in 0..=board.last_post() {
    for _ in 0..if post == 0 or post == board.last_post() { 8 } else { 4 } {
      by_keys.push(label(tab))
      press_keys(tab, "down")
    }

    press_keys(tab, "pageup right")
  }

  var places = List.filled_by(8, line => board.point(0, u32(line)))
  for column in 1..=5 {
    for row in 1..=4 { places.push(switch_at(board, column, row)) }
  }

  for place in places + List.filled_by(8, line => board.point(6, u32(line))) {
    point_at(tab, place)
    by_pointer.push(label(tab))
  }

  expect by_keys == by_pointer and not by_keys.has("")
}

test "the keys reach the outer switches even on a phone, where the jacks lie over their middles" {
  set_time_limit(8m)
  tab = open_board(256, screen: phone(320, 568))
  tab.focus(css("canvas"))
  for keys in ["home right", "end left"] {
    press_keys(tab, keys)
    expect label(tab) == "A straight switch. Click to jam it"
  }
}

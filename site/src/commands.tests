import test_tabs { css, open_tab }
import ./looking { notice }

with test_tabs

test "a call can be dialed, but not to a line that isn't there or so as to cut someone off" {
  tab = open_tab("/")
  tab.click("8 lines")
  tab.press("d")
  tab.type("Input", "4")
  tab.type("Output", "9")
  expect tab.is_disabled("Connect")

  tab.type("Output", "1")
  expect tab.is_disabled("Connect")
  expect tab.is_visible("Output 1 is busy, and input 4 has no output to trade for it.")
  tab.press_in("Output", "enter")
  expect notice(tab).starts_with("A new board") and tab.texts(css("dd")) is ["6", ..]

  tab.type("Output", "2")
  tab.click("Connect")
  expect notice(tab).starts_with("Input 4 → output 2. ")
  expect tab.count(css("dialog")) == 0 and tab.texts(css("dd")) is ["7", ..]
}

test "the keys pause, turn off the operator and open the help" {
  tab = open_tab("/")
  tab.press("p")
  tab.press("o")
  expect tab.is_visible("Play") and not tab.is_checked("Operator")
  tab.press("?")
  expect tab.texts(css("dialog h2")) == ["How it works"]
  expect tab.has_text(css("dialog"), "Undo, or U, ") and tab.is_visible("Undo the latest request")
}

// Presses Escape in the middle of a phrase.
import test_tabs { css, role, wait }
import ./listener { Listener }
import ./player { caption, notes_of, open_with, play, shelved }
import ./speaker { Speaker }

with test_tabs, Speaker = Listener {}

test "Escape in the pause keeps the phrase at once, and calls off its reply" {
  tab = open_with(["CDEF"])
  play(tab, "CD")
  wait(300ms)
  expect not tab.is_visible("Stop")
  tab.press("escape")
  expect shelved(tab) == "1 2" and notes_of(tab, 2) == "C4 D4"
  wait(5s)
  expect Speaker.reply() == "" and tab.is_disabled("Again")
  expect caption(tab) == "Play something. The mirror answers when you pause."
  play(tab, "C")
  wait(300ms)
  tab.press("escape")
  wait(5s)
  expect Speaker.reply() == "" and shelved(tab) == "1 2"
  play(tab, "CD")
  wait(1300ms)
  expect tab.is_visible("Stop")
  wait(5s)
  expect Speaker.reply() == "E4 F4"
}

test "Escape lets go of a key that she's holding, which isn't struck again" {
  tab = open_with(["CDEF"])
  play(tab, "C")
  wait(100ms)
  tab.key_down("s")
  wait(200ms)
  tab.press("escape")
  expect shelved(tab) == "1 2" and notes_of(tab, 2) == "C4 D4" and tab.count(css(".key.down")) == 0
  for _ in 0..4 {
    wait(500ms)
    tab.key_repeat("s")
  }

  tab.key_up("s")
  wait(5s)
  expect Speaker.heard == ["press C4", "release C4", "press D4", "release D4"]
}

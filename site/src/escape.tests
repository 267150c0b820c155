// Presses Escape during a phrase, its pause and its reply.
import test_tabs { css, open_tab, role, wait }
import ./listener { Listener }
import ./player { caption, notes_of, open_with, play, shelved }
import ./speaker { Speaker }
import ./tunes { overlapping }

// A test that names no speaker has the real synthesizer.
with test_tabs

test "Escape in the pause keeps the phrase at once, and calls off its reply"
    with Speaker = Listener {} {
  tab = open_with(["CDEF"])
  play(tab, "CD")
  wait(300ms)
  expect not tab.is_visible("Stop")
  tab.press("escape")
  expect shelved(tab) == "1 2" and notes_of(tab, 2) == "C4 D4"
  wait(5s)
  expect Speaker.reply() == "" and tab.is_disabled("Again")
  expect caption(tab) == "Play something. The mirror answers when you pause."
  play(tab, "C")
  wait(300ms)
  tab.press("escape")
  wait(5s)
  expect Speaker.reply() == "" and shelved(tab) == "1 2"
  play(tab, "CD")
  wait(1300ms)
  expect tab.is_visible("Stop")
  wait(5s)
  expect Speaker.reply() == "E4 F4"
}

test "Escape lets go of a key that she's holding, which isn't struck again"
    with Speaker = Listener {} {
  tab = open_with(["CDEF"])
  play(tab, "C")
  wait(100ms)
  tab.key_down("s")
  wait(200ms)
  tab.press("escape")
  expect shelved(tab) == "1 2" and notes_of(tab, 2) == "C4 D4" and tab.count(css(".key.down")) == 0
  for _ in 0..4 {
    wait(500ms)
    tab.key_repeat("s")
  }

  tab.key_up("s")
  wait(5s)
  expect Speaker.heard == ["press C4", "release C4", "press D4", "release D4"]
}

// She plays C4 and D4 until 500 ms. The reply, E4 F4, then runs from 1,700 to 2,200.
test "one Escape, at any moment and in any dialog, keeps her phrase and ends all sound"
    with Speaker = Listener {} {
  set_time_limit(120s)
  tab = open_with(["CDEF"])
  tab.set_frame_rate(4)
  moment = each(400, 500, 1000, 1650, 1699, 1700, 1950)
  showing = each("nothing", "dialog", "question")
  play(tab, "C")
  wait(100ms)
  tab.key_down("s")
  wait(100ms)
  if moment >= 500 {
    wait(100ms)
    tab.key_up("s")
    wait(Duration.from_ms(moment - 500))
  }

  match showing {
    "dialog" => tab.click("How it works")
    "question" => for button in [css("header button", showing: "phrase"), "Erase all"] {
      tab.click(button)
    }
    else => {}
  }

  dialogs = tab.count(css("dialog"))
  tab.press("escape")
  Speaker.clear()
  expect notes_of(tab, 2) == "C4 D4" and tab.count(css(".key.down")) == 0
  wait(5s)
  expect Speaker.heard == [] and shelved(tab) == "1 2"

  // It takes another to close a dialog.
  expect tab.count(css("dialog")) == dialogs
  tab.press("escape")
  expect tab.count(css("dialog")) == max(dialogs - 1, 0)
}

test "Escape calls off a reply while a tooltip is showing" with Speaker = Listener {} {
  tab = open_with(["CDEF"])
  play(tab, "CD")
  tab.hover("How it works")
  wait(400ms)
  expect tab.is_visible(role(:tooltip))
  tab.press("escape")
  wait(5s)
  expect Speaker.reply() == "" and shelved(tab) == "1 2"
}

test "Escape with Ctrl or Alt stops nothing, and a reply that's over stays on show"
    with Speaker = Listener {} {
  tab = open_with(["CDEFGABc"])
  play(tab, "C")
  wait(1600ms)
  for key in ["ctrl+escape", "alt+escape"] { tab.press(key) }
  wait(5s)
  expect Speaker.reply() == "D4 E4 F4 G4 A4 B4 C5"
  tab.press("escape")
  expect tab.count(css(".loom .thread")) == 7
  expect caption(tab)
    == "The mirror borrowed from phrase 1. It stopped at C5, since it knows nothing that follows."
}

test "Escape stops a reply while the tooltip that recommends it is showing"
    with Speaker = Listener {} {
  tab = open_with(overlapping)
  play(tab, "C")
  wait(1300ms)
  tab.hover("Stop")
  wait(400ms)
  expect tab.has_text(role(:tooltip), "Esc")
  tab.press("escape")
  wait(5s)
  expect Speaker.reply() == "D4 E4"
}

test "one Escape stops the mirror, whatever she's pointing at, has focused or has opened"
    with Speaker = Listener {} {
  set_time_limit(120s)
  tab = open_with(["CDEFGABcdef", "cd", "cd"])
  tab.set_frame_rate(4)
  tab.click("Erase phrase 3")
  tab.click("Play phrase 1")
  controls = [
    "2 phrases", "How it works", "Play phrase 1", "Favor phrase 2", "Erase phrase 2", "Stop",
    "Undo", "2.5 s",
  ]

  match each("point", "focus", "open", "confirm") {
    "point" => tab.hover(each(controls))
    "focus" => {
      tab.press("tab")
      tab.focus(each(controls))
    }
    "open" => tab.click(each("2 phrases", "How it works"))
    else => for button in ["2 phrases", "Erase all"] { tab.click(button) }
  }

  wait(500ms)
  tab.press("escape")
  wait(5s)
  expect Speaker.heard == ["player C4", "player D4", "hush"]
}

test "Escape closes a dialog once it has stopped the mirror" {
  tab = open_tab("/")
  tab.click("Show me, with four sample phrases")
  tab.click("How it works")
  tab.press("escape")
  expect caption(tab) == "Your turn." and tab.count(role(:dialog)) == 1
  tab.press("escape")
  expect tab.count(role(:dialog)) == 0
}

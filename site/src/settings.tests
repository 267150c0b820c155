import test_tabs { css, role, wait }
import ./listener { Listener }
import ./player { caption, erase_everything, notes_of, open_with, play, shelved }
import ./speaker { Speaker }

with test_tabs, Speaker = Listener {}

test "the mirror waits for as long as its button says, even after a reload" {
  (label, silence) = each(("0.7 s", 700ms), ("1.2 s", 1200ms), ("2.5 s", 2500ms))
  tab = open_with(["CDE"])
  tab.click(label)
  tab.reload()
  expect tab.attribute(label, "aria-pressed") == "true"
  play(tab, "CD")
  wait(silence - 20ms)
  expect Speaker.reply() == "" and shelved(tab) == "1"
  wait(40ms)
  expect Speaker.reply() == "E4" and shelved(tab) == "1 2"
}

test "phrases that share two notes are spliced only if it keeps no more than two in mind" {
  (label, is_spliced) = each(("2", true), ("3", false), ("All", false))
  tab = open_with(["CDEFG", "ABEFc"])
  tab.set_frame_rate(4)
  tab.click("Favor phrase 2")
  tab.click(role(:button, label))
  for _ in 0..6 {
    play(tab, "D")
    wait(3s)
  }

  expect Speaker.reply().starts_with("E4 F4")
  expect Speaker.reply().contains("C5") == is_spliced
}

// The first phrase runs out after six notes that the second shares, so the caption tells how many
// of them the mirror had in mind.
test "the mirror keeps as many notes in mind as its button says, even after a reload" {
  (label, count) = each(("2", 2), ("3", 3), ("5", 5), ("All", 6))
  tab = open_with(["CDEFGAB", "cDEFGABd"])
  tab.set_frame_rate(20)
  tab.click(role(:button, label))
  tab.reload()
  play(tab, "C")
  wait(3100ms)
  expect caption(tab) == "It splices into phrase 2, after {count} shared notes."
}

test "the hint and the help say how chords count" {
  tab = open_with([])
  tab.click(role(:button, each("2", "3", "5", "All")))
  expect tab.texts(css(".choice small"))[1].ends_with(". A chord counts as one.")
  tab.click("How it works")
  expect tab.has_text(role(:dialog), "A chord counts as one.")
    and tab.has_text(role(:dialog), "top note")
}

test "a pause that has begun keeps its length, and the new one counts from the next" {
  tab = open_with(["CDEF"])
  for (silence, left) in [(300ms, 900ms), (0ms, 2500ms)] {
    Speaker.clear()
    play(tab, "CD")
    wait(silence)
    tab.click("2.5 s")
    wait(left - 20ms)
    expect Speaker.reply() == ""
    wait(40ms)
    expect Speaker.reply() == "E4"
    wait(2s)
    expect Speaker.reply() == "E4 F4"
  }
}

test "the settings outlast Erase all" {
  tab = open_with(["CD", "EF"])
  for label in ["0.7 s", "5"] { tab.click(role(:button, label)) }
  erase_everything(tab)
  tab.reload()
  expect tab.texts(css(".choice [aria-pressed=true]")) == ["0.7 s", "5"]
  expect caption(tab) == "Play a few notes, and then pause."
  play(tab, "GA")
  wait(1s)
  expect shelved(tab) == "1" and notes_of(tab, 1) == "G4 A4"
}

// Where a phrase ends, and whether it's kept.
import test_tabs { open_tab, wait }
import ./listener { Listener }
import ./player { notes_of, play, shelved }
import ./speaker { Speaker }

with test_tabs, Speaker = Listener {}

test "a pause ends a phrase, which is still there after a reload" {
  tab = open_tab("/")
  play(tab, "CD")
  expect tab.is_visible("The phrases that you play will gather here.")
  wait(1100ms)
  play(tab, "E")
  expect shelved(tab) == ""
  wait(1300ms)
  play(tab, "GA")
  wait(1300ms)
  tab.reload()
  expect shelved(tab) == "1 2"
  expect notes_of(tab, 1) == "C4 D4 E4" and notes_of(tab, 2) == "G4 A4"
}

test "it isn't a pause while any key is down" {
  tab = open_tab("/")
  tab.key_down("a")
  play(tab, "EG")
  wait(3s)
  expect shelved(tab) == ""
  tab.key_up("a")
  wait(1300ms)
  expect notes_of(tab, 1) == "C4 E4 G4"
}

test "a long phrase is kept whole" {
  tab = open_tab("/")
  tab.set_frame_rate(1)
  play(tab, "CDEG".repeat(30))
  wait(1300ms)
  tab.reload()
  expect notes_of(tab, 1) == "C4 D4 E4 G4 ".repeat(30).trim()
}

test "a single note isn't kept" {
  tab = open_tab("/")
  play(tab, "C")
  wait(2s)
  expect shelved(tab) == ""
}

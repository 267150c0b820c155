// Plays chords to the page, and reads back what it keeps, plays and shows.
import test_tabs { open_tab, wait }
import ./listener { Listener }
import ./player { notes_of, play, play_notes, shelved }
import ./speaker { Speaker }
import ./tunes { timed }

with test_tabs, Speaker = Listener {}

test "a lone chord isn't kept, but one with another step is" {
  (call, kept) = each(("[CEG]", ""), ("[CEG]A", "1"), ("[CE][CE]", "1"))
  tab = open_tab("/")
  play(tab, call)
  wait(1300ms)
  expect shelved(tab) == kept
}

test "a slide is kept, and borrowed from as single notes" {
  tab = open_tab("/")
  play_notes(tab, timed([(60, 0, 40), (62, 40, 40), (64, 40, 40)]))
  wait(2s)
  expect notes_of(tab, 1) == "C4 D4 E4"
  play(tab, "C")
  wait(2s)
  expect Speaker.reply() == "D4 E4"
}

// Plays chords to the page, and reads back what it keeps, plays and shows.
import test_tabs { BrowserTab, css, open_tab, wait }
import ./listener { Listener }
import ./player {
  caption, notes_of, open_with, open_with_notes, open_with_text, play, play_notes, shelved,
  wait_for_timed_reply,
}
import ./speaker { Speaker }
import ./tunes { timed }

with test_tabs, Speaker = Listener {}

test "a lone chord isn't kept, but one with another step is" {
  (call, kept) = each(("[CEG]", ""), ("[CEG]A", "1"), ("[CE][CE]", "1"))
  tab = open_tab("/")
  play(tab, call)
  wait(1300ms)
  expect shelved(tab) == kept
}

test "a slide is kept, and borrowed from as single notes" {
  tab = open_tab("/")
  play_notes(tab, timed([(60, 0, 40), (62, 40, 40), (64, 40, 40)]))
  wait(2s)
  expect notes_of(tab, 1) == "C4 D4 E4"
  play(tab, "C")
  wait(2s)
  expect Speaker.reply() == "D4 E4"
}

// The letters that are typed for the keys that have dots.
fn dots(tab: BrowserTab) -> Text { tab.texts(css(".key.known")).join(" ") }

test "a chord is recognized in any order, and answered with whole chords" {
  tab = open_with(["[CEG][AFc][dBG]"])
  expect dots(tab) == "G K"
  play(tab, "[GCE]")
  wait_for_timed_reply(tab)
  expect Speaker.timed_reply()
    == "A4 0-200, F4 10-210, C5 20-220, D5 320-520, B4 330-530, G4 340-540"
  expect tab.count(css(".loom .thread")) == 6 and tab.count(css(".shelf .thread")) == 6
  expect tab.count(css(".lent")) == 6 and tab.count(css(".lent ~ .dash:not(.lent)")) == 0
  expect caption(tab)
    == "The mirror borrowed from phrase 1. It stopped at G4–B4–D5, since it knows nothing that follows."
  expect shelved(tab) == "1"
}

test "the turn is hers when another chord would take the reply past 48 notes" {
  (times, answered) = each((1, 3), (10, 9))
  tab = open_with(["[CDEGA][CDEGA]"])
  tab.set_frame_rate(4)
  play(tab, "[CDEGA]".repeat(times))
  wait(6s)
  expect Speaker.reply() == "C4 D4 E4 G4 A4 ".repeat(answered).trim()
  expect caption(tab).ends_with(". Your turn.")
}

test "only the top note of a step that goes on has a dot" {
  (gap, dotted) = each((30, "S G"), (31, "S D"))
  tab = open_with_notes([
    timed([(62, 300, 200), (60, 300, 200), (64, 30, 200), (67, gap, 200), (71, 1, 200)]),
  ])

  expect dots(tab) == dotted
}

test "phrases that were saved as runs of notes are heard as chords, and lose nothing" {
  chord = `{"pitch":60,"gap":0,"hold":200},{"pitch":64,"gap":10,"hold":200},`
    + `{"pitch":67,"gap":10,"hold":200}`
  saved = `{"phrases":[{"number":1,"notes":[`
    + chord
    + `],"is_favored":false},`
    + `{"number":2,"notes":[`
    + chord
    + `,{"pitch":69,"gap":300,"hold":200}],"is_favored":false},`
    + `{"number":3,"notes":[{"pitch":67,"gap":0,"hold":200},{"pitch":71,"gap":300,"hold":200}],`
    + `"is_favored":false}]}`
  tab = open_with_text(saved)
  tab.set_frame_rate(4)
  expect [1, 2, 3].map(number => notes_of(tab, number)) == ["C4 E4 G4", "C4 E4 G4 A4", "G4 B4"]
  play(tab, "[EGC]")
  wait(2s)
  expect Speaker.reply() == "A4" and tab.stored(:unsent, "phrases") == saved
  for (erased, reply) in [(2, "B4"), (3, "")] {
    tab.click("Erase phrase {erased}")
    Speaker.mirrored.clear()
    play(tab, "[EGC]")
    wait(2s)
    expect Speaker.reply() == reply
  }

  expect dots(tab) == "" and shelved(tab) == "1"
}

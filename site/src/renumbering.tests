// Plays the page when the numbers that are saved are as large or as small as they can be.
import test_tabs { BrowserTab, css, wait }
import ./listener { Listener }
import ./notes { Phrase }
import ./player { caption, cards, notes_of, open_on_phrases, play, shelved }
import ./speaker { Speaker }
import ./tunes { tune }

with test_tabs, Speaker = Listener {}

const largest = 9223372036854775807

test "after the largest phrase number, the next phrase is still kept and answered" {
  tab = open_on_phrases([Phrase { number: largest, notes: tune("CDE"), is_favored: true }])
  play(tab, "GC")
  wait(3s)
  expect Speaker.reply() == "D4 E4"
  tab.reload()
  expect cards(tab) == ["C4 D4 E4*", "G4 C4"]
}

test "whatever numbers and settings are saved, she can play, keep her phrases and be answered" {
  set_time_limit(120s)
  smallest = -largest - 1
  (first, second) = each(
    (smallest, smallest + 1),
    (smallest, largest),
    (-1, 0),
    (1, largest - 1),
    (largest - 1, largest),
    (9007199254740991, 9007199254740992),
  )

  tab = open_on_phrases([
    Phrase { number: first, notes: tune("CDE"), is_favored: true },
    Phrase { number: second, notes: [] },
  ])

  tab.store(:local, "settings", `{"patience":7}`)
  for letters in ["GC", "AC"] {
    play(tab, letters)
    wait(3s)
  }

  expect Speaker.reply() == "D4 E4 D4 E4" and tab.count(css(".loom .thread")) == 2
  tab.reload()
  expect cards(tab) == ["C4 D4 E4*", "", "G4 C4", "A4 C4"]
}

test "an Undo that renumbers the phrases leaves no thread pointing at an old number" {
  tab = open_on_phrases([
    Phrase { number: largest - 1, notes: tune("CDE") },
    Phrase { number: largest, notes: tune("AB"), is_favored: true },
  ])

  tab.click("Erase phrase {largest}")
  play(tab, "GC")
  wait(2s)
  expect tab.count(css(".loom .thread")) == 2
  tab.click("Undo")
  expect cards(tab) == ["C4 D4 E4", "G4 C4", "A4 B4*"] and tab.count(css(".borrowed")) == 0
}

// She has heard E4 from phrase 2, in reply to the phrase with the largest number.
fn before_renumbering() -> BrowserTab {
  tab = open_on_phrases([
    Phrase { number: 2, notes: tune("DE") },
    Phrase { number: 3, notes: tune("ef") },
    Phrase { number: largest - 1, notes: tune("AB") },
    Phrase { number: largest, notes: tune("AB") },
  ])

  tab.click("Erase phrase {largest}")
  play(tab, "CD")
  wait(2s)
  tab
}

test "a remembered reply follows its source and its call to their new numbers" {
  tab = before_renumbering()
  if each(true, false) { tab.click("Undo") } else { play(tab, "GA") }
  tab.click("Again")
  wait(1s)
  expect Speaker.reply() == "E4 E4" and shelved(tab) == "1 2 3 4 5"
  expect tab.count(css("[aria-label='Phrase 1'] .thread")) == 1
  expect caption(tab).starts_with("The mirror borrowed from phrase 1.")
  erased = each(1, 2, 4)
  tab.click("Erase phrase {erased}")
  expect tab.is_enabled("Again") == (erased == 2)
}

test "a card's reply goes with that card, even if pressing it renumbered the phrases" {
  tab = open_on_phrases([
    Phrase { number: 2, notes: tune("CD") },
    Phrase { number: 3, notes: tune("ef") },
    Phrase { number: largest, notes: tune("DE") },
  ])

  play(tab, "GA")
  tab.click("Play phrase 2")
  wait(2s)
  expect Speaker.reply() == "E4" and notes_of(tab, 1) == "C4 D4"
  erased = each(1, 2)
  tab.click("Erase phrase {erased}")
  expect tab.is_enabled("Again") == (erased == 2)
}

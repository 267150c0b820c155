import json
import test_tabs { BrowserTab, css, open_blank_tab, open_tab, wait }
import ./listener { Listener }
import ./player {
  caption, erase_everything, notes_of, open_with, open_with_text, play, saved_text, shelved,
  stores_notes,
}
import ./speaker { Speaker }
import ./tunes { tune }

with test_tabs, Speaker = Listener {}

fn with_first_version_text(text: Str) -> BrowserTab {
  tab = open_blank_tab()
  tab.store(:local, "phrases", text)
  tab
}

test "phrases that the first version saved are moved, and stay erased once she erases them" {
  tab = with_first_version_text(saved_text(["CD", "EF"]))
  tab.visit("/")
  expect shelved(tab) == "1 2" and tab.stored(:local, "phrases") is none
  tab.click("Erase phrase 1")
  tab.reload()
  expect shelved(tab) == "2" and notes_of(tab, 2) == "E4 F4"
}

test "if there's no room to move them, she has them all the same, and they move later" {
  tab = with_first_version_text(saved_text(["CDE"]))
  tab.set_storage_full(true)
  tab.visit("/")
  play(tab, "C")
  wait(3s)
  expect Speaker.reply() == "D4 E4" and tab.stored(:local, "phrases") == saved_text(["CDE"])
  tab.set_storage_full(false)
  tab.reload()
  expect shelved(tab) == "1" and tab.stored(:local, "phrases") is none
}

test "what the first version saves after a rollback replaces nothing, and goes with Erase all" {
  tab = open_with(["GA"])
  tab.store(:local, "phrases", saved_text(["CD", "EF"]))
  tab.reload()
  expect shelved(tab) == "1" and notes_of(tab, 1) == "G4 A4"
  expect tab.stored(:local, "phrases") == saved_text(["CD", "EF"])
  for button in ["1 phrase", "Erase all", "Erase them"] { tab.click(button) }
  expect tab.stored_keys(:local) == []
}

const apology = "Your saved phrases couldn't be read, so the mirror is starting afresh."

// The second phrase has a note that's off the keyboard.
fn one_bad_note() -> Text {
  saved_text(["CD", "EF", "GA"]).replace(`"pitch":65`, `"pitch":200`)
}

test "the page says when it can't read her phrases, and Erase all removes them" {
  expect not open_tab("/").is_visible(apology)
  tab = open_with_text(one_bad_note())
  expect shelved(tab) == "" and tab.is_visible(apology)
  erase_everything(tab)
  expect not stores_notes(tab)
  tab.reload()
  expect not tab.is_visible(apology)
}

// The text is where this version keeps it, or where the first one did.
fn open_on_unreadable(text: Str) -> BrowserTab {
  if each(true, false) { return open_with_text(text) }
  tab = with_first_version_text(text)
  tab.visit("/")
  tab
}

test "whatever is wrong with the text, she's told until she dismisses it, and can play meanwhile" {
  set_time_limit(120s)
  text = saved_text(["CD", "EF"])
  tab = open_on_unreadable(
    each(
      one_bad_note(),
      text[..text.size - 1],
      text.replace(`"number":2`, `"number":1`),
      text.replace(`"number":2`, `"number":9223372036854775808`),
      text.replace("300", "-1"),
      "[".repeat(5000),
      "null",
      "",
    )
  )

  tab.set_frame_rate(1)
  play(tab, "GAG")
  wait(1300ms)
  expect shelved(tab) == "1" and Speaker.reply() == "A4"
  tab.click("Erase phrase 1")
  wait(10m)
  expect tab.count(css(".toast", showing: apology)) == 1
  tab.click("Dismiss")
  expect not tab.is_visible(apology)
}

fn offers_erase_all(tab: BrowserTab) -> Bool {
  tab.click("0 phrases")
  is_enabled = tab.is_enabled("Erase all")
  tab.click("Close")
  is_enabled
}

test "Erase all is there for as long as unreadable text is stored, and removes it" {
  set_time_limit(120s)
  tab = open_on_unreadable(one_bad_note())
  tab.set_storage_full(each(false, true))
  if each(false, true) {
    play(tab, "GA")
    wait(1300ms)
    tab.click("Erase phrase 1")
  }

  if each(false, true) { tab.reload() }
  expect stores_notes(tab) and offers_erase_all(tab)
  erase_everything(tab)
  expect not stores_notes(tab) and not offers_erase_all(tab)
  tab.reload()
  expect not tab.is_visible(apology) and not offers_erase_all(tab)
}

test "Erase all follows unreadable text that another tab stores or removes" {
  tab = open_tab("/")
  tab.click("0 phrases")
  expect tab.is_disabled("Erase all")
  is_asleep = each(false, true)
  if is_asleep { tab.hide() }
  tab.store(each(:unsent, :local), "phrases", one_bad_note(), is_heard: not is_asleep)
  if is_asleep { tab.show() }
  expect tab.is_enabled("Erase all")
  erase_everything(open_tab("/"))
  expect tab.is_disabled("Erase all")
}

test "phrases that can be read get no apology, wherever they were saved" {
  tab = with_first_version_text(saved_text(["CD"]))
  tab.visit("/")
  expect not tab.is_visible(apology)
  tab.store(:local, "phrases", one_bad_note())
  tab.reload()
  expect shelved(tab) == "1" and not tab.is_visible(apology)
}

fn open_on_phrases(saved_phrases: [Phrase]) -> BrowserTab {
  tab = open_with_text(`{"phrases":` + json.encode(saved_phrases.list()) + "}")
  tab.set_frame_rate(4)
  tab
}

// The notes on each card, with a * if it's favored.
fn cards(tab: BrowserTab) -> List<Text> {
  tab.texts(css(".shelf .listen")).map(text => {
    number = text.to_int() else panic("a card shows its number")
    is_favored = tab.attribute("Favor phrase {number}", "aria-pressed") == "true"
    "{notes_of(tab, number)}{if is_favored { "*" } else { "" }}"
  })
}

const largest = 9223372036854775807

test "after the largest phrase number, the next phrase is still kept and answered" {
  tab = open_on_phrases([Phrase { number: largest, notes: tune("CDE"), is_favored: true }])
  play(tab, "GC")
  wait(3s)
  expect Speaker.reply() == "D4 E4"
  tab.reload()
  expect cards(tab) == ["C4 D4 E4*", "G4 C4"]
}

test "whatever numbers and settings are saved, she can play, keep her phrases and be answered" {
  set_time_limit(120s)
  smallest = -largest - 1
  (first, second) = each(
    (smallest, smallest + 1),
    (smallest, largest),
    (-1, 0),
    (1, largest - 1),
    (largest - 1, largest),
    (9007199254740991, 9007199254740992),
  )

  tab = open_on_phrases([
    Phrase { number: first, notes: tune("CDE"), is_favored: true },
    Phrase { number: second, notes: [] },
  ])

  tab.store(:local, "settings", `{"patience":7}`)
  for letters in ["GC", "AC"] {
    play(tab, letters)
    wait(3s)
  }

  expect Speaker.reply() == "D4 E4 D4 E4" and tab.count(css(".loom .thread")) == 2
  tab.reload()
  expect cards(tab) == ["C4 D4 E4*", "", "G4 C4", "A4 C4"]
}

test "an Undo that renumbers the phrases leaves no thread pointing at an old number" {
  tab = open_on_phrases([
    Phrase { number: largest - 1, notes: tune("CDE") },
    Phrase { number: largest, notes: tune("AB"), is_favored: true },
  ])

  tab.click("Erase phrase {largest}")
  play(tab, "GC")
  wait(2s)
  expect tab.count(css(".loom .thread")) == 2
  tab.click("Undo")
  expect cards(tab) == ["C4 D4 E4", "G4 C4", "A4 B4*"] and tab.count(css(".borrowed")) == 0
}

// She has heard E4 from phrase 2, in reply to the phrase with the largest number.
fn before_renumbering() -> BrowserTab {
  tab = open_on_phrases([
    Phrase { number: 2, notes: tune("DE") },
    Phrase { number: 3, notes: tune("ef") },
    Phrase { number: largest - 1, notes: tune("AB") },
    Phrase { number: largest, notes: tune("AB") },
  ])

  tab.click("Erase phrase {largest}")
  play(tab, "CD")
  wait(2s)
  tab
}

test "a remembered reply follows its source and its call to their new numbers" {
  tab = before_renumbering()
  if each(true, false) { tab.click("Undo") } else { play(tab, "GA") }
  tab.click("Again")
  wait(1s)
  expect Speaker.reply() == "E4 E4" and shelved(tab) == "1 2 3 4 5"
  expect tab.count(css("[aria-label='Phrase 1'] .thread")) == 1
  expect caption(tab).starts_with("The mirror borrowed from phrase 1.")
  erased = each(1, 2, 4)
  tab.click("Erase phrase {erased}")
  expect tab.is_enabled("Again") == (erased == 2)
}

test "a card's reply goes with that card, even if pressing it renumbered the phrases" {
  tab = open_on_phrases([
    Phrase { number: 2, notes: tune("CD") },
    Phrase { number: 3, notes: tune("ef") },
    Phrase { number: largest, notes: tune("DE") },
  ])

  play(tab, "GA")
  tab.click("Play phrase 2")
  wait(2s)
  expect Speaker.reply() == "E4" and notes_of(tab, 1) == "C4 D4"
  erased = each(1, 2)
  tab.click("Erase phrase {erased}")
  expect tab.is_enabled("Again") == (erased == 2)
}

test "however long the numbers are, each card's buttons stay on it, and the page doesn't scroll" {
  set_time_limit(120s)
  first = each(2000, largest - 10)
  tab = open_on_phrases(List.filled_by(6, i => {
    Phrase { number: first + i, notes: tune("CDEFGAB"[i..i + 2]) }
  }))

  tab.resize(320, 640)
  play(tab, "C")
  wait(4s)
  expect tab.count(css(".marker")) == 2 and not tab.overflows_horizontally(css("html"))
  card = tab.bounding_box(css("[aria-label='Phrase {first + 2}']"))
  cross = tab.bounding_box("Erase phrase {first + 2}")
  expect cross.x + cross.width <= card.x + card.width
}

test "a star in this tab lets a reply go on, but one in another tab takes it away" {
  scale = "D4 E4 F4 G4 A4 B4 C5"
  tab = open_with(["CDEFGABc"])
  other = open_tab("/")
  for (starrer, reply) in [(tab, scale), (other, "D4 E4")] {
    Speaker.clear()
    play(tab, "C")
    wait(1600ms)
    starrer.click("Favor phrase 1")
    wait(5s)
    expect Speaker.reply() == reply
  }

  expect cards(tab) == ["C4 {scale}"] and tab.count(css(".thread")) == 0
  expect caption(tab) == "Play something. The mirror answers when you pause."
  Speaker.clear()
  tab.click("Again")
  wait(5s)
  expect Speaker.reply() == scale
}

test "each erasure has an Undo of its own" {
  tab = open_with(["CD", "EF", "GA"])
  tab.click("Favor phrase 3")
  tab.click("Erase phrase 1")
  wait(1s)
  tab.click("Erase phrase 3")
  expect tab.count("Undo") == 2
  expect tab.has_text(css(".toast:last-of-type"), "Phrase 1 is erased.")
  tab.click(css(".toast:last-of-type button", text: "Undo"))
  expect shelved(tab) == "1 2"
  wait(1s)
  tab.click("Undo")
  expect shelved(tab) == "1 2 3"
  tab.reload()
  expect cards(tab) == ["C4 D4", "E4 F4", "G4 A4*"]
}

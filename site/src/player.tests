// Helpers for page tests, which play tunes that are written as in tunes.tests.
import json
import test_tabs { BrowserTab, TabStorageArea, css, open_blank_tab, open_tab, wait }
import ./memory { Memory }
import ./notes { Note, Phrase }
import ./timeline
import ./tunes { tune }

pub fn play(tab: BrowserTab, letters: Str) { play_notes(tab, tune(letters)) }

// This returns as the last key comes up.
pub fn play_notes(tab: BrowserTab, notes: [Note]) {
  steady_keys(tab)
  moves = timeline.cues(notes, 0)
    .flat_map(cue => [(cue.start, true, cue.pitch), (cue.end, false, cue.pitch)])
  var now = 0
  for (time, is_down, pitch) in moves.sorted() {
    if time > now { wait(Duration.from_ms(time - now)) }
    now = time
    key = "awsedftgyhujkolp;'"[pitch - 60..pitch - 59]
    if is_down { tab.key_down(key) } else { tab.key_up(key) }
  }
}

// With nothing focused, the page allows for the time that a key took to reach its handler. In
// Chromium that's real time, which would make each run of a test a little different.
pub fn steady_keys(tab: BrowserTab) {
  if tab.count(css(":focus")) == 0 { tab.focus(css(".shelf")) }
}

// Waits through the usual pause and a second of the reply. The listener times each note by the
// test's clock, which keeps up with the page's only over short waits.
pub fn wait_for_timed_reply(tab: BrowserTab) {
  tab.set_frame_rate(100)
  for _ in 0..220 { wait(10ms) }
}

// What the browser holds when these phrases are kept, numbered from 1.
pub fn saved_text(tunes: [Str]) -> Text { saved_notes(tunes.map(letters => tune(letters))) }

pub fn saved_notes(phrases: [List<Note>]) -> Text {
  var memory = Memory()
  for notes in phrases { _ = memory.keep(notes) }
  json.encode(memory)
}

pub fn open_with(tunes: [Str]) -> BrowserTab { open_with_text(saved_text(tunes)) }

pub fn open_with_notes(phrases: [List<Note>]) -> BrowserTab { open_with_text(saved_notes(phrases)) }

// A test can only reach this area of storage once the page is open.
pub fn open_with_text(text: Str) -> BrowserTab {
  tab = open_tab("/")
  tab.store(:unsent, "phrases", text)
  tab.reload()
  tab
}

// The numbers of the phrases on the shelf.
pub fn shelved(tab: BrowserTab) -> Text { tab.texts(css(".shelf .listen")).join(" ") }

pub fn notes_of(tab: BrowserTab, number: Int) -> Text {
  tab.name_of(css(".shelf [aria-label='Phrase {number}'] .roll"))
}

pub fn caption(tab: BrowserTab) -> Text { tab.texts(css(".caption")).join("") }

pub fn erase_everything(tab: BrowserTab) {
  tab.click(css("header button", showing: "phrase"))
  tab.click("Erase all")
  tab.click("Erase them")
  tab.click("Close")
}

pub fn stores_notes(tab: BrowserTab) -> Bool {
  [TabStorageArea.local, :unsent].any(area => {
    tab.stored_keys(area).any(key => (tab.stored(area, key) else "").contains("pitch"))
  })
}

pub fn with_first_version_text(text: Str) -> BrowserTab {
  tab = open_blank_tab()
  tab.store(:local, "phrases", text)
  tab
}

pub fn open_on_phrases(saved_phrases: [Phrase]) -> BrowserTab {
  tab = open_with_text(`{"phrases":` + json.encode(saved_phrases.list()) + "}")
  tab.set_frame_rate(4)
  tab
}

// The notes on each card, with a * if it's favored.
pub fn cards(tab: BrowserTab) -> List<Text> {
  tab.texts(css(".shelf .listen")).map(text => {
    number = text.to_int() else panic("a card shows its number")
    is_favored = tab.attribute("Favor phrase {number}", "aria-pressed") == "true"
    "{notes_of(tab, number)}{if is_favored { "*" } else { "" }}"
  })
}

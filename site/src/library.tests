import test_tabs { BrowserTab, open_blank_tab, open_tab, wait }
import ./listener { Listener }
import ./player {
  erase_everything, notes_of, open_with, open_with_text, play, saved_text, shelved, stores_notes,
}
import ./speaker { Speaker }

with test_tabs, Speaker = Listener {}

fn with_first_version_text(text: Str) -> BrowserTab {
  tab = open_blank_tab()
  tab.store(:local, "phrases", text)
  tab
}

test "phrases that the first version saved are moved, and stay erased once she erases them" {
  tab = with_first_version_text(saved_text(["CD", "EF"]))
  tab.visit("/")
  expect shelved(tab) == "1 2" and tab.stored(:local, "phrases") is none
  tab.click("Erase phrase 1")
  tab.reload()
  expect shelved(tab) == "2" and notes_of(tab, 2) == "E4 F4"
}

test "if there's no room to move them, she has them all the same, and they move later" {
  tab = with_first_version_text(saved_text(["CDE"]))
  tab.set_storage_full(true)
  tab.visit("/")
  play(tab, "C")
  wait(3s)
  expect Speaker.reply() == "D4 E4" and tab.stored(:local, "phrases") == saved_text(["CDE"])
  tab.set_storage_full(false)
  tab.reload()
  expect shelved(tab) == "1" and tab.stored(:local, "phrases") is none
}

test "what the first version saves after a rollback replaces nothing, and goes with Erase all" {
  tab = open_with(["GA"])
  tab.store(:local, "phrases", saved_text(["CD", "EF"]))
  tab.reload()
  expect shelved(tab) == "1" and notes_of(tab, 1) == "G4 A4"
  expect tab.stored(:local, "phrases") == saved_text(["CD", "EF"])
  for button in ["1 phrase", "Erase all", "Erase them"] { tab.click(button) }
  expect tab.stored_keys(:local) == []
}

const apology = "Your saved phrases couldn't be read, so the mirror is starting afresh."

// The second phrase has a note that's off the keyboard.
fn one_bad_note() -> Text {
  saved_text(["CD", "EF", "GA"]).replace(`"pitch":65`, `"pitch":200`)
}

test "the page says when it can't read her phrases, and Erase all removes them" {
  expect not open_tab("/").is_visible(apology)
  tab = open_with_text(one_bad_note())
  expect shelved(tab) == "" and tab.is_visible(apology)
  erase_everything(tab)
  expect not stores_notes(tab)
  tab.reload()
  expect not tab.is_visible(apology)
}

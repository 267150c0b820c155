import test_tabs { wait }
import ../listener { Listener }
import ../player { notes_of, open_with, play, saved_text, shelved, with_first_version_text }
import ../speaker { Speaker }

with test_tabs, Speaker = Listener {}

test "phrases that the first version saved are moved, and stay erased once she erases them" {
  tab = with_first_version_text(saved_text(["CD", "EF"]))
  tab.visit("/")
  expect shelved(tab) == "1 2" and tab.stored(:local, "phrases") is none
  tab.click("Erase phrase 1")
  tab.reload()
  expect shelved(tab) == "2" and notes_of(tab, 2) == "E4 F4"
}

test "if there's no room to move them, she has them all the same, and they move later" {
  tab = with_first_version_text(saved_text(["CDE"]))
  tab.set_storage_full(true)
  tab.visit("/")
  play(tab, "C")
  wait(3s)
  expect Speaker.reply() == "D4 E4" and tab.stored(:local, "phrases") == saved_text(["CDE"])
  tab.set_storage_full(false)
  tab.reload()
  expect shelved(tab) == "1" and tab.stored(:local, "phrases") is none
}

test "what the first version saves after a rollback replaces nothing, and goes with Erase all" {
  tab = open_with(["GA"])
  tab.store(:local, "phrases", saved_text(["CD", "EF"]))
  tab.reload()
  expect shelved(tab) == "1" and notes_of(tab, 1) == "G4 A4"
  expect tab.stored(:local, "phrases") == saved_text(["CD", "EF"])
  for button in ["1 phrase", "Erase all", "Erase them"] { tab.click(button) }
  expect tab.stored_keys(:local) == []
}

import test_tabs { css, wait }
import ./listener { Listener }
import ./player { cards, erase_everything, notes_of, open_with, shelved }
import ./speaker { Speaker }

with test_tabs, Speaker = Listener {}

test "an erased phrase leaves storage at once, and Undo brings it back" {
  tab = open_with(["CD", "EF", "GA"])
  expect (tab.stored(:unsent, "phrases") else "").contains(`"pitch":65`)
  tab.click("Erase phrase 2")
  expect shelved(tab) == "1 3" and tab.stored_keys(:unsent) == ["phrases"]
  expect not (tab.stored(:unsent, "phrases") else "").contains(`"pitch":65`)
  tab.click("Undo")
  expect shelved(tab) == "1 2 3" and notes_of(tab, 2) == "E4 F4"
}

test "Undo is offered for six seconds, and brings back the star too" {
  tab = open_with(["CD", "EF"])
  tab.click("Favor phrase 1")
  tab.click("Erase phrase 1")
  wait(5900ms)
  tab.click("Undo")
  expect tab.attribute("Favor phrase 1", "aria-pressed") == "true"
  tab.click("Erase phrase 2")
  wait(7s)
  expect shelved(tab) == "1" and not tab.is_visible("Undo")
}

test "each erasure has an Undo of its own" {
  tab = open_with(["CD", "EF", "GA"])
  tab.click("Favor phrase 3")
  tab.click("Erase phrase 1")
  wait(1s)
  tab.click("Erase phrase 3")
  expect tab.count("Undo") == 2
  expect tab.has_text(css(".toast:last-of-type"), "Phrase 1 is erased.")
  tab.click(css(".toast:last-of-type button", text: "Undo"))
  expect shelved(tab) == "1 2"
  wait(1s)
  tab.click("Undo")
  expect shelved(tab) == "1 2 3"
  tab.reload()
  expect cards(tab) == ["C4 D4", "E4 F4", "G4 A4*"]
}

test "erasing everything withdraws the Undo of an earlier erasure" {
  tab = open_with(["CDE", "FGA"])
  tab.click("Erase phrase 1")
  expect tab.is_visible("Undo")
  erase_everything(tab)
  expect not tab.is_visible("Undo")
}

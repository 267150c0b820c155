import test_tabs { open_tab, wait }
import ./listener { Listener }
import ./player { notes_of, open_with, open_with_text, play, shelved }
import ./speaker { Speaker }

with test_tabs, Speaker = Listener {}

test "favoring is saved, and can be taken back" {
  tab = open_with(["CD", "EF"])
  tab.click("Favor phrase 2")
  tab.reload()
  expect tab.attribute("Favor phrase 1", "aria-pressed") == "false"
  expect tab.attribute("Favor phrase 2", "aria-pressed") == "true"
  tab.click("Favor phrase 2")
  expect tab.attribute("Favor phrase 2", "aria-pressed") == "false"
}

test "an erased phrase leaves storage at once, and Undo brings it back" {
  tab = open_with(["CD", "EF", "GA"])
  expect (tab.stored(:unsent, "phrases") else "").contains(`"pitch":65`)
  tab.click("Erase phrase 2")
  expect shelved(tab) == "1 3" and tab.stored_keys(:unsent) == ["phrases"]
  expect not (tab.stored(:unsent, "phrases") else "").contains(`"pitch":65`)
  tab.click("Undo")
  expect shelved(tab) == "1 2 3" and notes_of(tab, 2) == "E4 F4"
}

test "Undo is offered for six seconds, and brings back the star too" {
  tab = open_with(["CD", "EF"])
  tab.click("Favor phrase 1")
  tab.click("Erase phrase 1")
  wait(5900ms)
  tab.click("Undo")
  expect tab.attribute("Favor phrase 1", "aria-pressed") == "true"
  tab.click("Erase phrase 2")
  wait(7s)
  expect shelved(tab) == "1" and not tab.is_visible("Undo")
}

test "a double click erases one phrase, and not the one that slides into its place" {
  tab = open_with(List.filled(12, "CDEF"))
  tab.point_at("Erase phrase 8", 12.0, 12.0)
  tab.double_click("Erase phrase 8")
  expect tab.is_visible("11 phrases")
}

test "saved text that can't be read leaves an empty mirror that still works" {
  tab = open_with_text(`{"phrases":[{"number":1,"notes":[{"pitch":3}]}]}`)
  play(tab, "CDC")
  wait(1300ms)
  expect shelved(tab) == "1" and Speaker.reply() == "D4"
}

test "with storage full, she can still play, be answered and erase" {
  tab = open_with(["CE"])
  tab.set_storage_full(true)
  play(tab, "GAG")
  wait(1300ms)
  expect shelved(tab) == "1 2" and Speaker.reply() == "A4"
  tab.click("Erase phrase 1")
  play(tab, "C")
  wait(3s)
  expect shelved(tab) == "2" and Speaker.reply() == "A4"
}

test "with storage full, coming back to the tab neither loses a phrase nor revives one" {
  tab = open_with(["CE"])
  tab.set_storage_full(true)
  play(tab, "GAG")
  wait(1300ms)
  tab.click("Erase phrase 1")
  tab.hide()
  tab.show()
  expect shelved(tab) == "2"
}

test "two tabs that are played at once keep both phrases" {
  (one, other) = (open_tab("/"), open_tab("/"))
  play(one, "CD")
  play(other, "EF")
  wait(2s)
  expect shelved(one) == "1 2" and notes_of(one, 2) == "E4 F4" and notes_of(other, 1) == "C4 D4"
}

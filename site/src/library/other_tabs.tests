import test_tabs { css, open_tab, wait }
import ../listener { Listener }
import ../player {
  caption, cards, erase_everything, notes_of, open_with, play, saved_text, shelved,
}
import ../speaker { Speaker }
import ../tunes { overlapping }

with test_tabs, Speaker = Listener {}

test "two tabs that are played at once keep both phrases" {
  (one, other) = (open_tab("/"), open_tab("/"))
  play(one, "CD")
  play(other, "EF")
  wait(2s)
  expect shelved(one) == "1 2" and notes_of(one, 2) == "E4 F4" and notes_of(other, 1) == "C4 D4"
}

test "a star in this tab lets a reply go on, but one in another tab takes it away" {
  scale = "D4 E4 F4 G4 A4 B4 C5"
  tab = open_with(["CDEFGABc"])
  other = open_tab("/")
  for (starrer, reply) in [(tab, scale), (other, "D4 E4")] {
    Speaker.clear()
    play(tab, "C")
    wait(1600ms)
    starrer.click("Favor phrase 1")
    wait(5s)
    expect Speaker.reply() == reply
  }

  expect cards(tab) == ["C4 {scale}"] and tab.count(css(".thread")) == 0
  expect caption(tab) == "Play something. The mirror answers when you pause."
  Speaker.clear()
  tab.click("Again")
  wait(5s)
  expect Speaker.reply() == scale
}

test "a tab that slept through an erasure in another doesn't borrow from that phrase" {
  tab = open_with(overlapping)
  tab.hide()
  tab.store(:unsent, "phrases", saved_text(["CDEF"]), is_heard: false)
  tab.show()
  expect shelved(tab) == "1"
  play(tab, "D")
  wait(5s)
  expect Speaker.reply() == "E4 F4"
}

test "with storage full, coming back to the tab neither loses a phrase nor revives one" {
  tab = open_with(["CE"])
  tab.set_storage_full(true)
  play(tab, "GAG")
  wait(1300ms)
  tab.click("Erase phrase 1")
  tab.hide()
  tab.show()
  expect shelved(tab) == "2"
}

test "erasing everything in one tab withdraws the Undo in another" {
  tab = open_with(["CDE", "FGA"])
  other = open_tab("/")
  tab.click("Erase phrase 1")
  erase_everything(other)
  expect not tab.is_visible("Undo")
}

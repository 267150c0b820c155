import test_tabs { css, open_tab, wait }
import ./listener { Listener }
import ./player { erase_everything, open_with, play, saved_text, shelved, stores_notes }
import ./speaker { Speaker }

with test_tabs, Speaker = Listener {}

test "a phrase that's off the shelf can be found, erased and played" {
  tab = open_with(["CD", "DEF", "cd", "cd", "cd", "cd"])
  tab.resize(390, 800)
  tab.click("6 phrases")
  expect tab.texts(css(".cards .listen")) == ["1", "2", "3", "4", "5", "6"]
  tab.click("Erase phrase 2")
  expect tab.texts(css(".cards .listen")) == ["1", "3", "4", "5", "6"]
  tab.click("Undo")
  tab.click("Play phrase 1")
  wait(3s)
  expect tab.count(css("dialog")) == 0
  expect Speaker.reply() == "E4 F4" and shelved(tab) == "1 2 5 6"
}

test "erasing everything asks first, and then the mirror knows nothing" {
  tab = open_with(["CDE"])
  tab.click("1 phrase")
  tab.click("Erase all")
  tab.click("Cancel")
  expect shelved(tab) == "1"
  tab.click("Erase all")
  tab.click("Erase them")
  expect tab.is_disabled("Erase all")
  tab.click("Close")
  play(tab, "C")
  wait(3s)
  expect Speaker.reply() == "" and tab.is_visible("0 phrases")
}

test "erasing everything stops a reply that's under way" {
  tab = open_with(["CDEF"])
  play(tab, "C")
  wait(1300ms)
  tab.click("1 phrase")
  tab.click("Erase all")
  tab.click("Erase them")
  wait(3s)
  expect Speaker.reply() == "D4"
}

test "erasing everything withdraws the Undo of an earlier erasure" {
  tab = open_with(["CDE", "FGA"])
  tab.click("Erase phrase 1")
  expect tab.is_visible("Undo")
  erase_everything(tab)
  expect not tab.is_visible("Undo")
}

test "erasing everything takes the phrase that she has only just played" {
  tab = open_with(["CDE"])
  tab.click("2.5 s")
  play(tab, "GAG")
  erase_everything(tab)
  wait(5s)
  expect shelved(tab) == "" and Speaker.reply() == ""
}

// What may be going on when she erases everything.
type Doing = playing | holding | pausing | erasing | replaying | favoring

test "whatever came before it, nothing that she had played outlasts erasing everything" {
  set_time_limit(120s)
  doings = [(each(Doing.all), "a"), (each(Doing.all), "s")]
  tab = open_with(["GAG", "GBG", "GCG"])
  tab.set_frame_rate(1)
  tab.click("2.5 s")
  for (doing, key) in doings {
    number = tab.texts(css(".listen"))[0]
    match doing {
      :playing => play(tab, "GAG")
      :holding => tab.key_down(key)
      :pausing => wait(2600ms)
      :erasing => tab.click("Erase phrase {number}")
      :replaying => tab.click("Play phrase {number}")
      :favoring => tab.click("Favor phrase {number}")
    }
  }

  erase_everything(tab)
  Speaker.mirrored.clear()
  expect tab.count("Undo") == 0
  for (doing, key) in doings {
    if doing == :holding { tab.key_up(key) }
  }

  play(tab, "G")
  wait(10s)
  expect Speaker.reply() == "" and tab.is_visible("0 phrases") and not stores_notes(tab)
}

test "erasing everything takes saved text that couldn't be read, or only in part" {
  tab = open_tab("/")
  text = saved_text(["GAG"])
  tab.store(:unsent, "phrases", each(text + "!", text.replace(`"gap"`, `"force":1,"gap"`)))
  play(tab, "CD")
  wait(1300ms)
  expect tab.stored_keys(:unsent).size == 2 and stores_notes(tab)
  erase_everything(tab)
  expect not stores_notes(tab)
}

test "erasing everything in one tab withdraws the Undo in another" {
  tab = open_with(["CDE", "FGA"])
  other = open_tab("/")
  tab.click("Erase phrase 1")
  erase_everything(other)
  expect not tab.is_visible("Undo")
}

import test_tabs { css, wait }
import ./listener { Listener }
import ./player { erase_everything, open_with, play, shelved, stores_notes }
import ./speaker { Speaker }

with test_tabs, Speaker = Listener {}

test "favoring is saved, and can be taken back" {
  tab = open_with(["CD", "EF"])
  tab.click("Favor phrase 2")
  tab.reload()
  expect tab.attribute("Favor phrase 1", "aria-pressed") == "false"
  expect tab.attribute("Favor phrase 2", "aria-pressed") == "true"
  tab.click("Favor phrase 2")
  expect tab.attribute("Favor phrase 2", "aria-pressed") == "false"
}

test "with storage full, she can still play, be answered and erase" {
  tab = open_with(["CE"])
  tab.set_storage_full(true)
  play(tab, "GAG")
  wait(1300ms)
  expect shelved(tab) == "1 2" and Speaker.reply() == "A4"
  tab.click("Erase phrase 1")
  play(tab, "C")
  wait(3s)
  expect shelved(tab) == "2" and Speaker.reply() == "A4"
}

test "erasing everything stops a reply that's under way" {
  tab = open_with(["CDEF"])
  play(tab, "C")
  wait(1300ms)
  tab.click("1 phrase")
  tab.click("Erase all")
  tab.click("Erase them")
  wait(3s)
  expect Speaker.reply() == "D4"
}

test "erasing everything takes the phrase that she has only just played" {
  tab = open_with(["CDE"])
  tab.click("2.5 s")
  play(tab, "GAG")
  erase_everything(tab)
  wait(5s)
  expect shelved(tab) == "" and Speaker.reply() == ""
}

// What may be going on when she erases everything.
type Doing = playing | holding | pausing | erasing | replaying | favoring

test "whatever came before it, nothing that she had played outlasts erasing everything" {
  set_time_limit(120s)
  doings = [(each(Doing.all), "a"), (each(Doing.all), "s")]
  tab = open_with(["GAG", "GBG", "GCG"])
  tab.set_frame_rate(1)
  tab.click("2.5 s")
  for (doing, key) in doings {
    number = tab.texts(css(".listen"))[0]
    match doing {
      :playing => play(tab, "GAG")
      :holding => tab.key_down(key)
      :pausing => wait(2600ms)
      :erasing => tab.click("Erase phrase {number}")
      :replaying => tab.click("Play phrase {number}")
      :favoring => tab.click("Favor phrase {number}")
    }
  }

  erase_everything(tab)
  Speaker.mirrored.clear()
  expect tab.count("Undo") == 0
  for (doing, key) in doings {
    if doing == :holding { tab.key_up(key) }
  }

  play(tab, "G")
  wait(10s)
  expect Speaker.reply() == "" and tab.is_visible("0 phrases") and not stores_notes(tab)
}

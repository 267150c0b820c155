import test_tabs { css, wait }
import ./listener { Listener }
import ./player { open_with, play, shelved }
import ./speaker { Speaker }

with test_tabs, Speaker = Listener {}

test "a phrase that's off the shelf can be found, erased and played" {
  tab = open_with(["CD", "DEF", "cd", "cd", "cd", "cd"])
  tab.resize(390, 800)
  tab.click("6 phrases")
  expect tab.texts(css(".cards .listen")) == ["1", "2", "3", "4", "5", "6"]
  tab.click("Erase phrase 2")
  expect tab.texts(css(".cards .listen")) == ["1", "3", "4", "5", "6"]
  tab.click("Undo")
  tab.click("Play phrase 1")
  wait(3s)
  expect tab.count(css("dialog")) == 0
  expect Speaker.reply() == "E4 F4" and shelved(tab) == "1 2 5 6"
}

test "erasing everything asks first, and then the mirror knows nothing" {
  tab = open_with(["CDE"])
  tab.click("1 phrase")
  tab.click("Erase all")
  tab.click("Cancel")
  expect shelved(tab) == "1"
  tab.click("Erase all")
  tab.click("Erase them")
  expect tab.is_disabled("Erase all")
  tab.click("Close")
  play(tab, "C")
  wait(3s)
  expect Speaker.reply() == "" and tab.is_visible("0 phrases")
}

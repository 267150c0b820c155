import test_tabs { css, wait }
import ./listener { Listener }
import ./player { open_with, play, shelved }
import ./speaker { Speaker }

with test_tabs, Speaker = Listener {}

test "a double click erases one phrase, and not the one that slides into its place" {
  tab = open_with(List.filled(12, "CDEF"))
  tab.point_at("Erase phrase 8", 12.0, 12.0)
  tab.double_click("Erase phrase 8")
  expect tab.is_visible("11 phrases")
}

test "an old phrase comes back to a full shelf when it's borrowed from" {
  tab = open_with(["CDEG", "cd", "cd", "cd", "cd", "cd"])
  tab.resize(390, 800)
  expect shelved(tab) == "3 4 5 6"
  play(tab, "CD")
  wait(5s)
  expect shelved(tab) == "1 5 6 7" and tab.count(css(".loom .thread")) == 2
}

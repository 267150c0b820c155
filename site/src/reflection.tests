import test_tabs { BrowserTab, css, wait }
import ./listener { Listener }
import ./player { open_with }
import ./speaker { Speaker }

with test_tabs, Speaker = Listener {}

fn struck_in_glass(tab: BrowserTab) -> Text {
  if tab.count(css(".struck")) == 0 {
    ""
  } else {
    tab.attribute(css(".struck"), "data-note") else ""
  }
}

test "the reflection copies her, and then plays on while her own keys stay still" {
  tab = open_with(["CDEF"])
  at_rest = tab.attribute(css(".hand:first-of-type"), "style")
  tab.key_down("s")
  expect struck_in_glass(tab) == "D4" and tab.count(css(".skin .pressing")) == 1
  over_the_key = tab.attribute(css(".hand:first-of-type"), "style")
  expect over_the_key != at_rest
  tab.key_up("s")
  expect tab.attribute(css(".hand:first-of-type"), "style") == over_the_key
  expect struck_in_glass(tab) == "" and tab.count(css(".skin .pressing")) == 0

  wait(1300ms)
  expect struck_in_glass(tab) == "E4" and tab.count(css(".skin .pressing")) == 1
  expect tab.count(css(".key.down")) == 0
  wait(300ms)
  expect struck_in_glass(tab) == "F4"
  tab.click("Stop")
  expect struck_in_glass(tab) == ""
}

test "a replayed phrase moves her keys as well as the reflection's" {
  tab = open_with(["CDEF"])
  tab.click("Play phrase 1")
  wait(400ms)
  expect struck_in_glass(tab) == "D4" and tab.texts(css(".key.down")) == ["S"]
}

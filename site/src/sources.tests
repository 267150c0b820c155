// Follows each thread of a reply to its source, when there are more sources than cards.
import test_tabs { BrowserTab, css, role, wait }
import ./listener { Listener }
import ./player { open_with, play }
import ./speaker { Speaker }

with test_tabs, Speaker = Listener {}

// To the call "C", these give a scale with one note from each in turn.
const steps: List<Str> = ["CD", "DE", "EF", "FG", "GA", "AB", "Bc", "cd", "de", "ef"]

test "a reply from ten phrases has ten threads, and the keys stay where they were" {
  set_time_limit(120s)
  (width, height) = each((390, 760), (844, 390), (1280, 800))
  tab = open_with(steps)
  tab.set_frame_rate(4)
  tab.resize(width, height)
  keys = tab.bounding_box(role(:group, "Keyboard"))
  play(tab, "C")
  wait(6s)
  expect Speaker.reply() == "D4 E4 F4 G4 A4 B4 C5 D5 E5 F5"
  expect tab.count(css(".loom .thread")) == 10
  expect tab.bounding_box(role(:group, "Keyboard")) == keys
}

import test_tabs { BrowserTab, css, open_tab, role, wait }
import ./listener { Listener }
import ./player { notes_of, open_with, play, saved_notes, shelved, steady_keys }
import ./speaker { Speaker }
import ./tunes { timed }

with test_tabs, Speaker = Listener {}

fn keys_down(tab: BrowserTab) -> List<Text> { tab.texts(css(".key.down")) }

test "a typed key sounds once, for as long as it's held" {
  tab = open_tab("/")
  tab.key_down("d")
  tab.key_repeat("d")
  expect keys_down(tab) == ["D"] and Speaker.heard == ["press E4"]
  tab.key_up("d")
  expect keys_down(tab) == [] and Speaker.heard == ["press E4", "release E4"]
}

test "the browser's shortcuts play nothing" {
  tab = open_tab("/")
  tab.press("ctrl+d")
  expect Speaker.heard == []
}

test "the mouse slides from key to key, and lets go when it leaves the keyboard" {
  tab = open_tab("/")
  tab.point_at(role(:img, "C4"), 10.0, 100.0)
  expect Speaker.heard == []
  tab.pointer_down()
  tab.point_at(role(:img, "C♯4"), 10.0, 10.0)
  expect keys_down(tab) == ["W"]
  tab.point_at(role(:img, "C♯4"), 10.0, -30.0)
  expect Speaker.heard == ["press C4", "release C4", "press C♯4", "release C♯4"]
}

test "a key stays down until its last grip goes, and an interrupted touch lets go" {
  tab = open_tab("/")
  tab.finger_down(role(:img, "C4"), 10.0, 100.0)
  tab.finger_down(role(:img, "G4"), 30.0, 100.0, finger: 2)
  tab.press("a")
  expect keys_down(tab) == ["A", "G"] and Speaker.heard == ["press C4", "press G4"]
  tab.cancel_touch()
  expect keys_down(tab) == []
}

// Each point is a key and a place on it. The fourth is above the keyboard.
const route: List<(Str, F64, F64)> = [
  ("D4", 21.0, 100.0), ("D4", 30.0, 105.0), ("E4", 20.0, 100.0), ("E4", 40.0, -30.0),
  ("E4", 40.0, 100.0), ("E4", 41.0, 100.0),
]

test "however often the page lets go for her, a pointer strikes just the keys that it comes onto" {
  set_time_limit(120s)
  tab = open_with(["CDEF"])
  tab.set_frame_rate(4)
  play(tab, "C")
  wait(3s)
  Speaker.clear()
  is_finger = each(false, true)
  way = each("backspace", "escape", "meta", "Again", "Play phrase 1")
  if is_finger {
    tab.finger_down(role(:img, "D4"), 20.0, 100.0)
  } else {
    tab.point_at(role(:img, "D4"), 20.0, 100.0)
    tab.pointer_down()
  }

  for (name, x, y) in route {
    if way is "backspace" | "escape" | "meta" { tab.press(way) } else { tab.press_in(way, "enter") }
    if is_finger {
      tab.finger_move(role(:img, name), x, y)
    } else {
      tab.point_at(role(:img, name), x, y)
    }
  }

  expect Speaker.heard.filter(it => it.starts_with("press")) == ["press D4", "press E4", "press E4"]
}

test "Command lets go of the keys, and her phrase ends at the usual pause" {
  tab = open_with(["CDEF"])
  play(tab, "C")
  wait(100ms)
  tab.key_down("s")
  wait(200ms)
  tab.key_down("meta")
  expect keys_down(tab) == []
  wait(1180ms)
  expect shelved(tab) == "1"
  wait(40ms)
  expect shelved(tab) == "1 2" and notes_of(tab, 2) == "C4 D4"
  wait(2s)
  expect Speaker.reply() == "E4 F4"
}

test "a key that's typed and then taken by the mouse is one note, held until both let go" {
  tab = open_tab("/")
  steady_keys(tab)
  tab.point_at(role(:img, "C4"), 10.0, 100.0)
  tab.key_down("a")
  wait(100ms)
  tab.pointer_down()
  wait(100ms)
  tab.key_up("a")
  wait(100ms)
  expect keys_down(tab) == ["A"]
  wait(100ms)
  tab.pointer_up()
  wait(100ms)
  play(tab, "D")
  wait(2s)
  expect Speaker.heard == ["press C4", "release C4", "press D4", "release D4"]
  expect tab.stored(:unsent, "phrases") == saved_notes([timed([(60, 0, 400), (62, 500, 200)])])
}

test "a key that's held as a dialog opens doesn't stick" {
  tab = open_with(["CDE"])
  tab.key_down("a")
  tab.click("1 phrase")
  tab.key_up("a")
  expect Speaker.heard == ["press C4", "release C4"]
}

// Leaves the page while she or the mirror is playing. test/leaving.py and
// test/coming_back.py do so on the real clock.
import test_tabs { open_tab, role, wait }
import ./listener { Listener }
import ./player { notes_of, open_with, play, shelved }
import ./speaker { Speaker }
import ./tunes { overlapping }

// A test that names no speaker has the real synthesizer.
with test_tabs

test "leaving the tab lets go of the keys" with Speaker = Listener {} {
  tab = open_tab("/")
  tab.key_down("a")
  tab.hide()
  expect Speaker.heard == ["press C4", "release C4"]
}

// If she lets go of the button in another window, the page may never be told.
test "after she leaves with the mouse down, moving it over the keys plays nothing"
    with Speaker = Listener {} {
  tab = open_tab("/")
  tab.point_at(role(:img, "C4"), 10.0, 100.0)
  tab.pointer_down()
  tab.hide()
  tab.show()
  tab.point_at(role(:img, "E4"), 40.0, 100.0)
  expect Speaker.heard == ["press C4", "release C4"]
}

test "whatever held a key when she left, it plays again only once she presses again"
    with Speaker = Listener {} {
  tab = open_tab("/")
  grip = each("key", "finger", "mouse")
  for _ in 0..2 {
    match grip {
      "key" => tab.key_down("a")
      "finger" => tab.finger_down(role(:img, "C4"), 10.0, 100.0)
      else => {
        tab.point_at(role(:img, "C4"), 10.0, 100.0)
        tab.pointer_down()
      }
    }

    tab.hide()
    tab.show()
    match grip {
      "key" => {
        tab.key_repeat("a")
        tab.key_up("a")
      }
      "finger" => {
        tab.finger_move(role(:img, "E4"), 40.0, 100.0)
        tab.finger_up()
      }
      else => {
        tab.point_at(role(:img, "E4"), 40.0, 100.0)
        tab.pointer_up()
      }
    }
  }

  expect Speaker.heard == ["press C4", "release C4", "press C4", "release C4"]
}

test "a phrase is kept if she reloads before its pause is over" with Speaker = Listener {} {
  tab = open_tab("/")
  play(tab, "CDE")
  wait(500ms)
  tab.reload()
  expect shelved(tab) == "1" and notes_of(tab, 1) == "C4 D4 E4"
}

type Leaving = reloading | closing | hiding | glancing_away

// A phone may never wake a hidden tab, so the phrase has to be saved by the time that she has left.
// Leaving lets go of a key, and a page that's unloading can't reach a test's own speaker.
test "whenever and however she leaves, her phrase is kept at once, whole, and only once" {
  set_time_limit(120s)
  tab = open_tab("/")
  tab.set_frame_rate(4)
  play(tab, "CD")
  tab.key_down("d")
  if each(none, some(0ms), some(1190ms), some(1210ms)) is some(silence) {
    tab.key_up("d")
    wait(silence)
  }

  match each(Leaving.all) {
    :reloading => tab.reload()
    :closing => tab.close()
    :hiding => tab.hide()
    :glancing_away => {
      tab.hide()
      tab.show()
    }
  }

  later = open_tab("/")
  expect shelved(later) == "1" and notes_of(later, 1) == "C4 D4 E4"
  wait(5s)
  expect shelved(later) == "1"
}

test "leaving the tab and coming back doesn't stop a reply" with Speaker = Listener {} {
  tab = open_with(overlapping)
  play(tab, "CD")
  wait(1300ms)
  tab.hide()
  tab.show()
  wait(5s)
  expect Speaker.reply() == "E4 F4 G4 B4"
}

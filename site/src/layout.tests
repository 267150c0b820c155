// Checks that the page fits a small screen. sources.tests does so for the markers and the threads.
import test_tabs { css, open_tab, role, wait }
import ./listener { Listener }
import ./notes { Phrase }
import ./player { caption, open_on_phrases, open_with, play }
import ./speaker { Speaker }
import ./tunes { tune }

with test_tabs, Speaker = Listener {}

test "the whole instrument fits a phone, whichever way it's held" {
  (width, height) = each((320, 640), (390, 760), (844, 390))
  tab = open_with(List.filled(12, "CDEF"))
  tab.resize(width, height)
  expect not tab.overflows_horizontally(css("html"))
  expect not tab.overflows_horizontally(css(".shelf .buttons"))
  keys = tab.bounding_box(role(:group, "Keyboard"))
  expect keys.y + keys.height <= F64(height)
}

test "the help opens at its title on a phone, every time, and mentions Again" {
  set_time_limit(120s)
  (width, height) = each((320, 640), (390, 760), (844, 390))
  tab = open_tab("/")
  tab.resize(width, height)
  for _ in 0..2 {
    tab.click("How it works")
    wait(500ms)
    (box, title) = (tab.bounding_box(role(:dialog)), tab.bounding_box(css("dialog h2")))
    expect 0.0 <= box.y < title.y and title.y + title.height < F64(height) / 2.0
    expect tab.has_text(role(:dialog), "Again, or Backspace, plays the last reply")
    tab.click("Close")
  }
}

// In a real browser, a click fails if its button is covered.
test "on a phone, Again stays put and can be pressed, as can Stop, and the keys don't move" {
  set_time_limit(120s)
  (width, height) = each((320, 640), (390, 760), (844, 390))
  tab = open_with(["[CEG]A[FBd]", "ef"])
  tab.set_frame_rate(4)
  tab.resize(width, height)
  (again, keys) = (tab.bounding_box("Again"), tab.bounding_box(role(:group, "Keyboard")))
  expect again.x + again.width <= F64(width) and keys.y + keys.height <= F64(height)
  for move in ["play", "pause", "end", "Again", "Again", "Stop", "Erase phrase 2", "Again"] {
    match move {
      "play" => play(tab, "G")
      "pause" => wait(1300ms)
      "end" => wait(1s)
      button => tab.click(button)
    }

    expect tab.bounding_box("Again") == again and tab.bounding_box(role(:group, "Keyboard")) == keys
    expect not tab.bounding_boxes(css(".caption, .stop, .toast")).any(it => it.overlaps(again))
    expect not tab.overflows_horizontally(css("html"))
  }

  expect caption(tab) == "Again: the last reply."
}

test "however long the numbers are, each card's buttons stay on it, and the page doesn't scroll" {
  set_time_limit(120s)
  first = each(2000, Int.max_value() - 10)
  tab = open_on_phrases(List.filled_by(6, i => {
    Phrase { number: first + i, notes: tune("CDEFGAB"[i..i + 2]) }
  }))

  tab.resize(320, 640)
  play(tab, "C")
  wait(4s)
  expect tab.count(css(".marker")) == 2 and not tab.overflows_horizontally(css("html"))
  card = tab.bounding_box(css("[aria-label='Phrase {first + 2}']"))
  cross = tab.bounding_box("Erase phrase {first + 2}")
  expect cross.x + cross.width <= card.x + card.width
}

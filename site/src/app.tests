import test_tabs { css, open_tab, role, wait }
import ./player { caption, open_with, play, shelved }

// These tests use the real synthesizer.
with test_tabs

const show_me = "Show me, with four sample phrases"

test "the invitation gives way to her first note, and returns if the mirror is emptied" {
  tab = open_tab("/")
  expect tab.is_visible(show_me) and caption(tab) == "Play a few notes, and then pause."
  play(tab, "CD")
  expect not tab.is_visible(show_me)
  wait(2s)
  tab.click("Erase phrase 1")
  expect tab.is_visible(show_me)
}

test "the samples are kept like any other phrases, and the last one gets a reply" {
  tab = open_tab("/")
  tab.set_frame_rate(4)
  tab.click(show_me)
  expect shelved(tab) == "1 2 3 4" and not tab.is_visible(show_me)
  wait(25s)
  expect caption(tab).starts_with("The mirror borrowed from phrases ")
  expect tab.count(css(".borrowed")) >= 12
}

test "the help opens and closes, and typing in it plays nothing" {
  tab = open_tab("/")
  tab.click("How it works")
  expect tab.is_visible(role(:dialog, "How it works"))
  play(tab, "CD")
  wait(2s)
  tab.press("escape")
  expect tab.count(role(:dialog)) == 0 and shelved(tab) == ""
}

test "nothing that she might press makes the page panic" {
  set_time_limit(120s)
  tab = open_with(["CDEFG", "GEFDC", "EFGAG"])
  tab.set_frame_rate(10)
  tab.run_random_steps(60)
}

test "a real browser accepts all that the synthesizer asks of it" {
  set_time_limit(120s)
  tab = open_with(["CDEFG"])
  tab.tap(role(:img, "D4"))
  wait(1600ms)
  expect caption(tab).starts_with("Your last note is in phrase 1")
  play(tab, "EF")
  expect caption(tab) == "The mirror is listening…"
}

test "her first phrase puts dots on the keys, and her second gets a reply" {
  tab = open_tab("/")
  play(tab, "CDEF")
  wait(2s)
  expect tab.count(css(".borrowed")) == 0 and tab.texts(css(".key.known")) == ["A", "S", "D"]
  play(tab, "CD")
  for (time, name) in [(1300ms, "E4"), (300ms, "F4")] {
    wait(time)
    expect tab.attribute(css(".struck"), "data-note") == name
  }

  wait(2s)
  expect tab.count(css(".loom .thread")) == 2
  expect tab.count(css("[aria-label='Phrase 1'] .thread")) == 2
  expect caption(tab)
    == "The mirror borrowed from phrase 1. It stopped at F4, since it knows nothing that follows."
}

// How a reply is timed, and how it's cut short.
import test_tabs { open_tab, wait }
import ./listener { Listener }
import ./notes { Millis, Pitch }
import ./player { caption, open_with, open_with_notes, play, wait_for_timed_reply }
import ./speaker { Speaker }
import ./tunes { overlapping, timed }

with test_tabs, Speaker = Listener {}

test "the reply has the rhythm that she played" {
  tab = open_tab("/")
  for (key, hold, rest) in [
    ("a", 100ms, 100ms),
    ("s", 400ms, 200ms),
    ("d", 100ms, 50ms),
    ("f", 700ms, 2s),
  ] {
    tab.key_down(key)
    wait(hold)
    tab.key_up(key)
    wait(rest)
  }

  play(tab, "C")
  wait_for_timed_reply(tab)
  notes = Speaker.mirrored
  expect notes.map(it => (it.name, (it.start - notes[0].start).ms(), it.hold)) == [
    ("D4", 0, 400),
    ("E4", 600, 100),
    ("F4", 750, 700),
  ]
}

// Each note of the reply to D4 alone, with its start and end. A phrase's are (pitch, gap, hold).
fn reply_from(phrases: [List<(Pitch, Millis, Millis)>]) -> Text {
  tab = open_with_notes(phrases.map(notes => timed(notes)))
  play(tab, "D")
  wait_for_timed_reply(tab)
  Speaker.timed_reply()
}

test "a whole chord is let go at a splice" {
  expect reply_from([
    [(62, 300, 200), (60, 300, 3000), (64, 10, 3000), (67, 10, 3000)],
    [(67, 300, 200), (69, 300, 200), (71, 300, 200)],
  ]) == "C4 0-320, E4 10-320, G4 20-320, A4 320-520, B4 620-820"
}

test "a held bass note is let go at a splice, and no splice leads into the middle of a chord" {
  (gap, reply) =
    each((300, "C4 0-600, E4 300-500, F4 600-1100, A4 610-1110"), (60, "C4 0-3000, E4 300-500"))

  expect reply_from([
    [(62, 300, 200), (60, 300, 3000), (64, 300, 200)],
    [(64, 300, 200), (65, gap, 500), (69, 10, 500)],
  ]) == reply
}

test "a splice into a slide lets go of the held notes, though it comes within 60 ms" {
  expect reply_from([
    [(62, 300, 200), (60, 300, 3000), (64, 300, 200)],
    [(64, 0, 40), (65, 40, 500)],
  ]) == "C4 0-340, E4 300-340, F4 340-840"
}

test "a reply can be cut short by a note, Escape, Stop, an erasure, or an erasure in another tab" {
  tab = open_with(overlapping)
  other = open_tab("/")
  play(tab, "CD")
  wait(1600ms)
  match each("note", "escape", "stop", "erase", "other tab") {
    "note" => tab.key_down("k")
    "escape" => tab.press("escape")
    "stop" => tab.click("Stop")
    "erase" => tab.click("Erase phrase 2")
    else => other.click("Erase phrase 2")
  }

  wait(5s)
  expect Speaker.reply() == "E4 F4" and Speaker.heard.has("hush") and not tab.is_visible("Stop")
}

test "a stopped reply credits only what was heard" {
  tab = open_with(overlapping)
  play(tab, "CD")
  wait(1600ms)
  tab.click("Stop")
  wait(5s)
  expect caption(tab) == "The mirror borrowed from phrase 1. Your turn."
}

test "playing a kept phrase hushes the reply that's under way" {
  tab = open_with(overlapping)
  play(tab, "CD")
  wait(1300ms)
  tab.click("Play phrase 2")
  expect Speaker.heard.last_items(3) == ["mirror E4", "hush", "player A4"]
}

import test_tabs { css, open_tab, wait }
import ./listener { Listener }
import ./player { caption, notes_of, open_with, play, shelved }
import ./speaker { Speaker }
import ./tunes { overlapping }

with test_tabs, Speaker = Listener {}

test "at a pause the mirror carries on, and says where each passage is from" {
  tab = open_with(overlapping)
  play(tab, "CD")
  wait(1100ms)
  expect Speaker.reply() == "" and caption(tab) == "The mirror is listening…"
  wait(500ms)
  expect caption(tab) == "Your last 2 notes are in phrase 1, so the mirror carries on from there."
  wait(600ms)
  expect caption(tab) == "It splices into phrase 2, after 2 shared notes."
  wait(5s)
  expect Speaker.reply() == "E4 F4 G4 B4"
  expect caption(tab)
    == "The mirror borrowed from phrases 1 and 2. It stopped at B4, since it knows nothing that follows."
  expect shelved(tab) == "1 2 3" and notes_of(tab, 3) == "C4 D4"
}

test "with no match the mirror is silent, and dots show where it could go on from" {
  tab = open_tab("/")
  play(tab, "CDE")
  wait(5s)
  expect Speaker.reply() == ""
  expect caption(tab)
    == "The mirror doesn't know what follows E4 yet. Play a few notes, and end on a key with a dot."
  expect tab.texts(css(".key.known")) == ["A", "S"]
  tab.click("Erase phrase 1")
  expect tab.count(css(".key.known")) == 0
}

test "the longest match is found in the oldest, a middle or the newest of 200 phrases" {
  place = each(0, 100, 199)
  var many: List<Str> = List.filled(200, "DEB")
  many[place] = "CDEFG"
  tab = open_with(many)
  tab.set_frame_rate(4)
  play(tab, "CDE")
  wait(5s)
  expect Speaker.reply() == "F4 G4"
  expect caption(tab).starts_with("The mirror borrowed from phrase {place + 1}.")
}

// The first two phrases differ only in their first note and their last, and the wrong one is
// favored. The third is the call.
test "the first note of a reply follows from all of a long call, played or replayed" {
  trill = "DE".repeat(30)
  tab = open_with(["G{trill}B", "C{trill}F", "C{trill}"])
  tab.set_frame_rate(4)
  tab.click("Favor phrase 1")
  if each(true, false) {
    play(tab, "C{trill}")
    wait(1300ms)
  } else {
    tab.click("Play phrase 3")
    wait(18_800ms)
  }

  expect Speaker.reply() == "F4"
  expect caption(tab) == "Your last 61 notes are in phrase 2, so the mirror carries on from there."
}

// A single note isn't kept, so every call meets the same tie. The odds give 80, 20 or 50 in 100,
// and each range is three standard deviations wide on either side.
test "a starred phrase wins most ties, until its star is taken off" {
  set_time_limit(120s)
  (stars, fewest, most) = each(("2", 68, 92), ("1", 8, 32), ("2 2", 35, 65))
  tab = open_with(["CDE", "FDG"])
  tab.set_frame_rate(1)
  for number in stars.words() {
    tab.click("Favor phrase {number}")
    wait(1s)
  }

  for _ in 0..100 {
    play(tab, "D")
    wait(2s)
  }

  expect Speaker.mirrored.size == 100
  expect fewest <= Speaker.mirrored.count(it => it.name == "G4") <= most
}

test "a phrase that's erased during the pause isn't in the reply" {
  tab = open_with(overlapping)
  play(tab, "CD")
  tab.click("Erase phrase 2")
  wait(5s)
  expect Speaker.reply() == "E4 F4"
}

test "a kept phrase can be played again for a reply, and isn't kept twice" {
  tab = open_with(overlapping)
  tab.click("Play phrase 1")
  wait(5s)
  expect Speaker.heard
    == ["player C4", "player D4", "player E4", "player F4", "mirror G4", "mirror B4"]
  expect shelved(tab) == "1 2"
}

test "playing a kept phrase in the middle of a new one keeps both, and answers only the first" {
  tab = open_with(overlapping)
  play(tab, "CD")
  tab.click("Play phrase 1")
  tab.click("Play phrase 1")
  wait(5s)
  expect Speaker.reply() == "G4 B4" and shelved(tab) == "1 2 3"
}

// Three pitches are enough for phrases to share passages and to tie.
type Move = phrase(first: Low, second: Low, third: Low) | erase_oldest | erase_newest
type Low = Int where 0 <= it <= 2

test "whatever she plays and erases, each step that's heard is in a phrase that she has kept" (
  moves: [Move; 5],
) {
  set_time_limit(120s)
  tab = open_tab("/")
  tab.set_frame_rate(1)
  var kept = List<Text>()
  for move in moves {
    match move {
      :phrase(first, second, third) => {
        letters = [first, second, third].map(i => Text("CDE"[i..i + 1])).join("")
        kept.push(letters)
        Speaker.mirrored.clear()
        play(tab, letters)
        wait(4s)
        heard = letters[2..] + Speaker.reply().replace("4", "").replace(" ", "")
        for i in 1..heard.size { expect kept.any(tune => tune.contains(heard[i - 1..=i])) }
        expect (heard.size > 1) == kept.any(tune => tune[..2].contains(letters[2..]))
      }
      _ if kept.is_empty() => {}
      :erase_oldest | :erase_newest => {
        place = if move == :erase_oldest { 0 } else { kept.size - 1 }
        tab.click("Erase phrase {tab.texts(css(".listen"))[place]}")
        kept.remove(place)
      }
    }
  }
}

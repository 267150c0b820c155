import test_tabs { BrowserTab, css, wait }
import ./drawing { note_group, number_in, thread_of }
import ./listener { Listener }
import ./player { open_with, play, saved_text }
import ./speaker { Speaker }

with test_tabs, Speaker = Listener {}

// Where the thread of this note begins and ends, in pixels from the left.
fn thread_ends(tab: BrowserTab, note: Int) -> (F64, F64) {
  (thread, loom) = (thread_of(tab, note), tab.bounding_box(css(".loom")))
  (loom.x + thread.top_x * loom.width / 100.0, loom.x + thread.end_x * loom.width / 100.0)
}

// Where this note of the reply begins, in pixels from the left.
fn start_of(tab: BrowserTab, note: Int) -> F64 {
  box = tab.bounding_box(css(".loom svg"))
  box.x + number_in(tab, "{note_group(note)} .borrowed", "x1") * box.width / 100.0
}

test "each thread joins a note of the reply to the very note that it was borrowed from" {
  set_time_limit(120s)
  tab = open_with(["CDEF", "cd", "AEFGB"])
  tab.set_frame_rate(10)
  tab.resize(each(390, 1280, 1900), 800)
  play(tab, "CD")
  wait(5s)
  expect tab.count(css(".loom .thread")) == 4

  // In phrase 1, E and F begin 600 and 900 ms into 1100. In phrase 3, G and B begin 900 and 1200
  // ms into 1400. A phrase's notes take up the middle 74% of its card.
  sources = [(1, 6.0 / 11.0), (1, 9.0 / 11.0), (3, 9.0 / 14.0), (3, 12.0 / 14.0)]
  for i, (number, share) in sources {
    card = tab.bounding_box(css("[aria-label='Phrase {number}'] .roll"))
    (top, bottom) = thread_ends(tab, i)
    expect (top - (card.x + card.width * (0.13 + 0.74 * share))).abs() < 1.0
    expect (bottom - start_of(tab, i)).abs() < 1.0
  }
}

test "notes appear as they sound, in their source's color and under its number" {
  tab = open_with(["CDEF", "AEFGB"])
  play(tab, "CD")
  expect tab.count(css(".called")) == 2 and tab.count(css(".borrowed")) == 0
  wait(1600ms)
  expect tab.count(css(".borrowed")) == 2 and tab.texts(css(".source")) == ["1"]
  expect tab.name_of(css(".lending")) == "Phrase 1"
  wait(5s)
  expect tab.texts(css(".source")) == ["1", "2"] and tab.count(css(".lending")) == 0
  for note, number in [1, 1, 2, 2] {
    card = "[aria-label='Phrase {number}']"
    expect tab.attribute(css(note_group(note)), "style") == tab.attribute(css(card), "style")
    expect tab.count(css("{card} .lent")) == 2
  }
}

test "the matching passage is marked in the call and in its source" {
  tab = open_with(["ACDEF"])
  play(tab, "GCD")
  wait(1300ms)
  expect tab.count(css(".loom .matched")) == 2 and tab.count(css(".shelf .matched")) == 2

  // The card's lines are A, and then a mark and a dash for each of C and D.
  expect tab.count(css("[aria-label='Phrase 1'] .matched:is(:nth-of-type(2), :nth-of-type(4))"))
    == 2
  expect tab.attribute(css(".loom .matched:last-of-type"), "x1")
    == tab.attribute(css(".called:last-of-type"), "x1")
}

// Where each of a picture's lines with this class begins, in the order that they're drawn.
fn points_of(tab: BrowserTab, picture: Str, class: Str) -> List<(Text?, Text?)> {
  List
    .filled_by(
      tab.count(css("{picture} line")),
      i => css("{picture} .{class}:nth-of-type({i + 1})"),
    )
    .filter(line => tab.count(line) == 1)
    .map(line => (tab.attribute(line, "x1"), tab.attribute(line, "y1")))
}

// The places of a picture's notes that have a mark under them.
fn marked_in(tab: BrowserTab, picture: Str, note_class: Str) -> List<Int> {
  notes = points_of(tab, picture, note_class)
  points_of(tab, picture, "matched").map(mark => notes.find(mark) else panic("it marks no note"))
}

test "a match is marked in whole steps, or else only at its top notes" {
  (letters, in_call, on_card) = each(
    ("BD[GEC]", "1 2 3 4", "1 2 3 4"),
    ("B[ECG]", "1 2 3", "2 3 4"),
    ("BD[GE]", "2", "3"),
    ("G", "0", "3"),
  )

  tab = open_with(["FD[CGE]A"])
  play(tab, letters)
  wait(1300ms)
  expect marked_in(tab, ".loom", "called").map(it => "{it}").join(" ") == in_call
  expect marked_in(tab, "[aria-label='Phrase 1'] .roll", "dash").map(it => "{it}").join(" ")
    == on_card
}

test "the marks go if another tab puts a shorter phrase under the same number" {
  is_heard = each(true, false)
  tab = open_with(["FGD[CGE]A"])
  play(tab, "[CEG]")
  wait(1300ms)
  tab.store(:unsent, "phrases", saved_text(["CD"]), is_heard: is_heard)
  tab.click("Favor phrase 1")
  expect tab.count(css(".dash")) == 2 and tab.count(css(".matched")) == 0
}

// The chord's notes begin 620, 630 and 640 ms into the phrase's 840.
test "each note of a chord has its own thread, to its own note on the card" {
  tab = open_with(["D[CEG][AFc]"])
  tab.set_frame_rate(10)
  play(tab, "G")
  wait(2s)
  expect tab.count(css(".loom .thread")) == 3
  card = tab.bounding_box(css("[aria-label='Phrase 1'] .roll"))
  for i, start in [620.0, 630.0, 640.0] {
    (top, bottom) = thread_ends(tab, i)
    expect (top - (card.x + card.width * (0.13 + 0.74 * start / 840.0))).abs() < 0.5
    expect (bottom - start_of(tab, i)).abs() < 0.5
  }
}

test "an erasure takes the reply off the loom" {
  tab = open_with(["CDEF", "AEFGB"])
  play(tab, "CD")
  wait(5s)
  tab.click("Erase phrase 1")
  expect tab.count(css(".thread")) == 0 and tab.count(css(".borrowed")) == 0
}

// The ribbon shows 6.4 seconds from 4% to 96%, and the reply's notes begin 1.7, 2, 2.3 and 2.6
// seconds in. Its 17 semitones go from 86% up to 36%.
test "each note and label of a reply is drawn at its own time and pitch" {
  tab = open_with(["CDEF", "AEFGB"])
  play(tab, "CD")
  wait(5s)
  notes = List.filled_by(4, note => "{note_group(note)} .borrowed")
  expect notes.map(it => number_in(tab, it, "x1").to_fixed(1)) == ["28.4", "32.8", "37.1", "41.4"]
  expect notes.map(it => number_in(tab, it, "y1").to_fixed(1)) == ["74.2", "71.3", "65.4", "53.6"]
  expect (tab.attribute(css(".source", text: "2"), "style") else "").contains("37.06")
}

// G and B begin 900 and 1200 ms into the phrase's 1400, which take up 13% to 87% of its card.
test "a card lights the notes that it lent, and carries their threads to its edge" {
  tab = open_with(["CDEF", "AEFGB"])
  play(tab, "CD")
  wait(5s)
  card = "[aria-label='Phrase 2']"
  expect number_in(tab, "{card} .thread:nth-of-type(4)", "x1").to_fixed(1) == "60.6"
  expect number_in(tab, "{card} .lent:nth-of-type(5)", "x1").to_fixed(1) == "60.6"
  expect number_in(tab, "{card} .lent:nth-of-type(7)", "x1").to_fixed(1) == "76.4"
}

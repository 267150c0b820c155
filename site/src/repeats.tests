// Presses Again, and reads back what the page plays and shows.
import test_tabs { BrowserTab, css, open_tab, role, wait }
import ./drawing { thread_of }
import ./listener { Listener }
import ./player {
  caption, erase_everything, notes_of, open_with, open_with_notes, play, saved_text, shelved,
}
import ./speaker { Speaker }
import ./tunes { ladder, timed }

with test_tabs, Speaker = Listener {}

// Presses Again, and gives each note with its start and end, in milliseconds from the press. The
// listener reads the test's clock, which stays at the start of a wait until that's over. So the
// waits are short, and a note that's handed over in one is timed from its end.
fn timed_repeat(tab: BrowserTab) -> Text {
  tab.set_frame_rate(100)
  (pressed_at, earlier) = (Clock.monotonic(), Speaker.mirrored.size)
  tab.click("Again")
  at_once = Speaker.mirrored.size
  while tab.is_visible("Stop") { wait(10ms) }
  List
    .filled_by(Speaker.mirrored.size - earlier, i => {
      note = Speaker.mirrored[earlier + i]
      start = (note.start - pressed_at).ms() + (if earlier + i < at_once { 0 } else { 10 })
      "{note.name} {start}-{start + note.hold}"
    })
    .join(", ")
}

// She has played C4 D4, which is phrase 2, and has heard E4 F4 from phrase 1.
fn after_one_reply() -> BrowserTab {
  tab = open_with(["CDEF"])
  expect tab.is_disabled("Again")
  play(tab, "CD")
  wait(2s)
  expect Speaker.reply() == "E4 F4"
  tab
}

test "Again plays the last reply at once, and draws its call without sounding it" {
  tab = after_one_reply()
  Speaker.clear()
  saved = tab.stored(:unsent, "phrases")
  tab.click("Again")
  expect Speaker.heard == ["mirror E4"] and caption(tab) == "Again: the last reply."
  expect tab.count(css(".loom .called")) == 2 and tab.count(css(".loom .matched")) == 2
  expect tab.count(css(".loom .thread")) == 1 and tab.count(css(".key.down")) == 0
  expect tab.attribute(css(".struck"), "data-note") == "E4"
  wait(490ms)
  expect caption(tab) == "Again: the last reply."
  wait(20ms)
  expect Speaker.heard == ["mirror E4", "mirror F4"]
  expect tab.count(css(".loom .thread")) == 2
  expect tab.count(css("[aria-label='Phrase 1'] .thread")) == 2
  expect caption(tab)
    == "The mirror borrowed from phrase 1. It stopped at F4, since it knows nothing that follows."
  expect timed_repeat(tab) == "E4 0-200, F4 300-500"
  wait(5s)
  expect tab.is_visible("2 phrases") and tab.stored(:unsent, "phrases") == saved
}

test "Again keeps the phrase that she's in the middle of, and a reload forgets the replies" {
  tab = after_one_reply()
  Speaker.clear()
  play(tab, "G")
  wait(100ms)
  tab.key_down("h")
  wait(200ms)
  if each(true, false) {
    tab.key_up("h")
    wait(300ms)
  }

  tab.click("Again")
  expect tab.count(css(".key.down")) == 0
  wait(5s)
  expect Speaker.reply() == "E4 F4" and notes_of(tab, 3) == "G4 A4"
  expect caption(tab).starts_with("The mirror borrowed from phrase 1.")
  tab.reload()
  expect shelved(tab) == "1 2 3" and tab.is_disabled("Again")
}

test "the mouse that Backspace let go of leaves the repeat alone, until it slides to another key" {
  set_time_limit(120s)
  tab = after_one_reply()
  play(tab, "G")
  wait(100ms)
  tab.point_at(role(:img, "D4"), 20.0, 100.0)
  tab.pointer_down()
  wait(200ms)
  Speaker.clear()
  tab.press("backspace")
  wait(100ms)
  if each(true, false) {
    tab.point_at(role(:img, "D4"), 21.0, 100.0)
    tab.pointer_up()
    wait(5s)
    expect Speaker.heard == ["release D4", "mirror E4", "mirror F4"]
  } else {
    tab.point_at(role(:img, "E4"), 20.0, 100.0)
    wait(5s)
    expect Speaker.heard == ["release D4", "mirror E4", "hush", "press E4"]
  }

  expect shelved(tab) == "1 2 3" and notes_of(tab, 3) == "G4 D4"
}

test "each press during a repeat goes one further back, and round from the fifth" {
  tab = open_with_notes([60, 62, 65, 67, 69, 72].map(pitch => {
    timed([(pitch, 300, 200), (pitch + 1, 300, 2000)])
  }))

  tab.set_frame_rate(4)
  for call in "C D F G A c".words() {
    play(tab, call)
    wait(4s)
  }

  Speaker.clear()
  var shown = List<Text>()
  for _ in 0..7 {
    tab.click("Again")
    lender = tab.attribute(css(".phrase:has(.thread)"), "aria-label") else "none"
    shown.push("{caption(tab)} {lender}")
    wait(500ms)
  }

  expect Speaker.heard.join(", ")
    == "C♯5 A♯4 G♯4 F♯4 D♯4 C♯5 A♯4".words().list().map(it => "mirror {it}").join(", hush, ")
  expect shown == [
    "Again: the last reply. Phrase 6",
    "Again: 2 replies ago. Phrase 5",
    "Again: 3 replies ago. Phrase 4",
    "Again: 4 replies ago. Phrase 3",
    "Again: 5 replies ago. Phrase 2",
    "Again: the last reply. Phrase 6",
    "Again: 2 replies ago. Phrase 5",
  ]

  if each(true, false) { wait(2s) } else { tab.click("Stop") }
  Speaker.clear()
  tab.click("Again")
  expect Speaker.reply() == "C♯5"
}

test "a star and a setting change no repeat" {
  tab = open_with(["DE", "DG"])
  tab.set_frame_rate(4)
  play(tab, "D")
  wait(2s)
  first = Speaker.reply()
  expect first is "E4" | "G4"
  tab.click("Favor phrase {if first == "E4" { 2 } else { 1 }}")
  tab.click(role(:button, "All"))
  tab.click("2.5 s")
  Speaker.clear()
  for _ in 0..20 {
    tab.click("Again")
    wait(1s)
  }

  expect Speaker.mirrored.map(it => it.name) == List.filled(20, first)
}

test "an interrupted reply is repeated in full, and a repeat can be interrupted" {
  tab = open_with(["D[CEG]AB"])
  play(tab, "D")
  wait(1300ms)
  tab.press("escape")
  expect timed_repeat(tab) == "C4 0-200, E4 10-210, G4 20-220, A4 320-520, B4 620-820"
  Speaker.clear()
  tab.click("Again")
  wait(100ms)
  match each("note", "escape", "stop") {
    "note" => tab.key_down("'")
    "escape" => tab.press("escape")
    else => tab.click("Stop")
  }

  wait(5s)
  expect Speaker.reply() == "C4 E4 G4" and Speaker.heard.has("hush")
  expect not caption(tab).starts_with("Again")
}

test "during a new reply, Again starts that one over" {
  tab = after_one_reply()
  Speaker.clear()
  play(tab, "C")
  wait(1300ms)
  tab.click("Again")
  expect caption(tab) == "Again: the last reply."
  wait(2s)
  expect Speaker.reply() == "D4 D4 E4 F4" and Speaker.heard.has("hush")
}

// The card's phrase takes 500 ms, and the reply begins 500 ms after that.
test "the reply to a card counts from its first note, and not before" {
  (millis, counts) = each((100, false), (990, false), (1000, true), (1010, true))
  tab = open_with(["CD", "DEF"])
  tab.set_frame_rate(1)
  tab.click("Play phrase 1")
  wait(Duration.from_ms(millis))
  tab.press("escape")
  wait(2s)
  expect tab.is_enabled("Again") == counts
  if counts {
    Speaker.clear()
    tab.click("Again")
    wait(2s)
    expect Speaker.heard == ["mirror E4", "mirror F4"]
  }
}

test "with nothing to hear, Backspace doesn't even end her phrase" {
  tab = open_with(["CDEF"])
  tab.press("backspace")
  expect Speaker.heard == []
    and caption(tab) == "Play something. The mirror answers when you pause."
  play(tab, "CD")
  tab.press("backspace")
  wait(2s)
  expect Speaker.reply() == "E4 F4"
}

test "Backspace plays the last reply after a call that got none, and only once if it's held" {
  tab = after_one_reply()
  play(tab, "B")
  wait(2s)
  Speaker.clear()
  tab.press("ctrl+backspace")
  tab.key_down("backspace")
  wait(100ms)
  tab.key_repeat("backspace")
  wait(2s)
  expect Speaker.heard == ["mirror E4", "mirror F4"]
}

// Tapping takes this test and the next to a real browser, which moves the focus in its own way.
test "Backspace plays nothing in a dialog, wherever the focus has gone" {
  set_time_limit(120s)
  tab = after_two_replies()
  Speaker.clear()
  clicks: List<Str> = each(
    ["How it works"],
    ["5 phrases"],
    ["5 phrases", "Erase all"],
    ["5 phrases", "Erase phrase 4"],
    ["5 phrases", "Erase phrase 4", "Undo"],
  )

  for button in clicks { tab.tap(button) }
  tab.press("backspace")
  expect Speaker.heard == []
  while tab.count(css("dialog")) > 0 { tab.press("escape") }
  tab.press("backspace")
  expect Speaker.heard == ["mirror A4"]
}

test "the keys still play after Again is disabled while it has the focus" {
  set_time_limit(120s)
  tab = after_one_reply()
  tab.tap("Again")
  expect tab.is_focused("Again")
  tab.store(:unsent, "phrases", saved_text([]))
  expect tab.is_disabled("Again")
  tab.key_down("a")
  expect Speaker.heard.last() == "press C4"
}

// The first note of each reply that Again reaches, from the newest back.
fn openings(tab: BrowserTab) -> Text {
  var names = List<Text>()
  while tab.is_enabled("Again") {
    tab.click("Again")
    if not names.is_empty() and caption(tab) == "Again: the last reply." { break }
    names.push(Speaker.mirrored[Speaker.mirrored.size - 1].name)
  }

  names.join(" ")
}

// The older reply borrows from phrases 1 and 2. The newer answers phrase 5, and borrows from 3.
fn after_two_replies() -> BrowserTab {
  tab = open_with(["CD", "DE", "GA", "cd"])
  tab.set_frame_rate(4)
  for call in ["C", "FG"] {
    play(tab, call)
    wait(2s)
  }

  tab
}

test "an erasure, in any tab, drops the replies that borrowed from that phrase or answered it" {
  set_time_limit(120s)
  (number, left) = each((1, "A4"), (2, "A4"), (3, "D4"), (4, "A4 D4"), (5, "D4"))
  tab = after_two_replies()
  eraser = if each(true, false) { tab } else { open_tab("/") }
  eraser.click("Erase phrase {number}")
  if each(true, false) { eraser.click("Undo") }
  expect openings(tab) == left
}

test "an erasure stops a repeat" {
  tab = after_one_reply()
  Speaker.clear()
  tab.click("Again")
  wait(100ms)
  tab.click("Erase phrase 1")
  wait(2s)
  expect Speaker.heard == ["mirror E4", "hush"] and tab.is_disabled("Again")
  expect tab.count(css(".borrowed")) == 0
}

test "Erase all, in any tab, leaves nothing to hear again" {
  tab = after_two_replies()
  erase_everything(if each(true, false) { tab } else { open_tab("/") })
  expect tab.is_disabled("Again")
}

test "a tab that slept through an erasure isn't fooled by a new phrase with the same number" {
  tab = after_two_replies()
  tab.hide()
  tab.store(:unsent, "phrases", saved_text(["CD", "DE", "GB", "cd", "FG"]), is_heard: false)
  tab.show()
  expect openings(tab) == "D4"
}

test "playing or starring in another tab loses no reply" {
  tab = after_two_replies()
  other = open_tab("/")
  other.click("Favor phrase 1")
  play(other, "ef")
  wait(2s)
  expect tab.is_visible("6 phrases") and openings(tab) == "A4 D4" and openings(other) == ""
}

// All that moves as a reply plays, apart from the caption.
fn picture(tab: BrowserTab) -> Text {
  counts = [".called", ".loom .matched", ".shelf .matched", ".lent", ".sounding", ".pressing"].map(
    selector => "{selector} {tab.count(css(selector))}"
  )
  threads = List.filled_by(tab.count(css(".loom .thread")), i => {
    thread = thread_of(tab, i)
    "{thread.top_x},{thread.top_y}"
  })

  struck = tab.attribute(css(".struck"), "data-note") else panic("it has no name")
  places = tab.texts(css(".shelf .listen, .marker, .label"))
  "{counts.join(" ")} {threads.join(" ")} {struck} {places.join(" ")}"
}

// This takes a picture in the middle of each of ten notes, of which the first has just begun.
fn pictures(tab: BrowserTab) -> List<Text> {
  var taken = List<Text>()
  for _ in 0..10 {
    wait(100ms)
    taken.push(picture(tab))
    wait(200ms)
  }

  taken
}

test "the hands, threads, markers and highlights of a repeat move as they did the first time" {
  tab = open_with(ladder)
  tab.set_frame_rate(20)
  tab.resize(390, 760)
  play(tab, "C")
  wait(1200ms)
  first = pictures(tab)
  closing = caption(tab)
  expect tab.count(css(".marker")) == 6 and Set.of(first).size == 10
  tab.click("Show phrase 1")
  tab.click("Again")
  expect pictures(tab) == first and caption(tab) == closing
}

type Place = Int where 0 <= it <= 3
type Move = call(Place) | unanswered | again | again_twice | star(Place) | erase(Place)

// Each phrase has its own keys, so a call's first note says where the reply is from.
const calls: List<Str> = ["C", "F", "B", "e"]
const replies: List<Str> = ["D4 E4", "G4 A4", "C5 D5", "F5"]

test "whatever she does, Again plays what a plain list of the last five replies would" (
  moves: [Move; 7],
) {
  set_time_limit(240s)
  tab = open_with(["CDE", "FGA", "Bcd", "ef"])
  tab.set_frame_rate(1)
  var heard = List<Int>(), erased = Set<Int>()
  for move in moves {
    Speaker.clear()
    match move {
      :call(place) => {
        play(tab, calls[place])
        wait(2s)
        if not erased.has(place) { heard = ([place] + heard).first_items(5).list() }
      }
      :unanswered => {
        play(tab, "E")
        wait(2s)
      }
      :again | :again_twice => {
        presses = if move == :again { 1 } else { 2 }
        for _ in 0..presses {
          Speaker.clear()
          tab.press("backspace")
        }

        wait(1s)
        expect Speaker.reply()
          == if heard.is_empty() { "" } else { replies[heard[(presses - 1) % heard.size]] }
      }
      :star(place) | :erase(place) if erased.has(place) => {}
      :star(place) => tab.click("Favor phrase {place + 1}")
      :erase(place) => {
        tab.click("Erase phrase {place + 1}")
        erased.add(place)
        heard.retain(it => it != place)
        wait(1s)
      }
    }

    expect tab.is_disabled("Again") == heard.is_empty()
    expect tab.count(css(".shelf .phrase")) == 4 - erased.size
  }
}

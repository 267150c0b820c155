// Compares repeats with what was heard and shown the first time.
import test_tabs { BrowserTab, css, wait }
import ./drawing { thread_of }
import ./listener { Listener }
import ./player { caption, open_with, play }
import ./speaker { Speaker }
import ./tunes { ladder }

with test_tabs, Speaker = Listener {}

// All that moves as a reply plays, apart from the caption.
fn picture(tab: BrowserTab) -> Text {
  counts = [".called", ".loom .matched", ".shelf .matched", ".lent", ".sounding", ".pressing"].map(
    selector => "{selector} {tab.count(css(selector))}"
  )
  threads = List.filled_by(tab.count(css(".loom .thread")), i => {
    thread = thread_of(tab, i)
    "{thread.top_x},{thread.top_y}"
  })

  struck = tab.attribute(css(".struck"), "data-note") else panic("it has no name")
  places = tab.texts(css(".shelf .listen, .marker, .label"))
  "{counts.join(" ")} {threads.join(" ")} {struck} {places.join(" ")}"
}

// This takes a picture in the middle of each of ten notes, of which the first has just begun.
fn pictures(tab: BrowserTab) -> List<Text> {
  var taken = List<Text>()
  for _ in 0..10 {
    wait(100ms)
    taken.push(picture(tab))
    wait(200ms)
  }

  taken
}

test "the hands, threads, markers and highlights of a repeat move as they did the first time" {
  tab = open_with(ladder)
  tab.set_frame_rate(20)
  tab.resize(390, 760)
  play(tab, "C")
  wait(1200ms)
  first = pictures(tab)
  closing = caption(tab)
  expect tab.count(css(".marker")) == 6 and Set.of(first).size == 10
  tab.click("Show phrase 1")
  tab.click("Again")
  expect pictures(tab) == first and caption(tab) == closing
}

type Place = Int where 0 <= it <= 3
type Move = call(Place) | unanswered | again | again_twice | star(Place) | erase(Place)

// Each phrase has its own keys, so a call's first note says where the reply is from.
const calls: List<Str> = ["C", "F", "B", "e"]
const replies: List<Str> = ["D4 E4", "G4 A4", "C5 D5", "F5"]

test "whatever she does, Again plays what a plain list of the last five replies would" (
  moves: [Move; 7],
) {
  set_time_limit(240s)
  tab = open_with(["CDE", "FGA", "Bcd", "ef"])
  tab.set_frame_rate(1)
  var heard = List<Int>(), erased = Set<Int>()
  for move in moves {
    Speaker.clear()
    match move {
      :call(place) => {
        play(tab, calls[place])
        wait(2s)
        if not erased.has(place) { heard = ([place] + heard).first_items(5).list() }
      }
      :unanswered => {
        play(tab, "E")
        wait(2s)
      }
      :again | :again_twice => {
        presses = if move == :again { 1 } else { 2 }
        for _ in 0..presses {
          Speaker.clear()
          tab.press("backspace")
        }

        wait(1s)
        expect Speaker.reply()
          == if heard.is_empty() { "" } else { replies[heard[(presses - 1) % heard.size]] }
      }
      :star(place) | :erase(place) if erased.has(place) => {}
      :star(place) => tab.click("Favor phrase {place + 1}")
      :erase(place) => {
        tab.click("Erase phrase {place + 1}")
        erased.add(place)
        heard.retain(it => it != place)
        wait(1s)
      }
    }

    expect tab.is_disabled("Again") == heard.is_empty()
    expect tab.count(css(".shelf .phrase")) == 4 - erased.size
  }
}

// Follows each thread of a reply to its source, when there are more sources than cards.
import test_tabs { BoundingBox, BrowserTab, css, role, wait }
import ./drawing { ThreadPath, note_group, number_in, thread_of }
import ./listener { Listener }
import ./notes { Millis, Note, Pitch, pitch_name }
import ./player { open_with, open_with_notes, play, shelved }
import ./speaker { Speaker }
import ./tunes { ladder }

with test_tabs, Speaker = Listener {}

// A source's card if it has one, and otherwise its marker.
fn place_of(number: Int) -> Text {
  css(".shelf :is([aria-label='Phrase {number}'], [aria-label='Show phrase {number}'])")
}

// Each note that's in view has a thread from the part of it that shows to its own source. `sources`
// has the phrase for each note that has sounded.
fn expect_threads(tab: BrowserTab, sources: [Int]) {
  expect tab.count(css(".borrowed")) == sources.size
  loom = tab.bounding_box(css(".loom"))
  painted = painted_markers(tab)
  for i, source in sources {
    note = "{note_group(i)} .borrowed"
    if number_in(tab, note, "x2") < 0.0 { continue }
    expect tab.count(css("{note_group(i)} .thread")) == 1
    thread = thread_of(tab, i)
    expect (thread.end_x - max(number_in(tab, note, "x1"), 0.0)).abs() < 0.01
    expect (thread.end_y - number_in(tab, note, "y1")).abs() < 0.01
    place = tab.bounding_box(place_of(source))
    (x, y) =
      (loom.x + thread.top_x * loom.width / 100.0, loom.y + thread.top_y * loom.height / 100.0)
    expect place.x < x < place.x + place.width
    expect place.y - 0.1 < y < place.y + place.height + 0.1
    expect_to_pass(thread, loom, painted.filter(marker => not marker.overlaps(place)))
  }
}

// The colored part of each marker.
fn painted_markers(tab: BrowserTab) -> List<BoundingBox> {
  if tab.count(css(".marker")) == 0 { return [] }
  boxes = tab.bounding_boxes(css(".marker"))
  style = tab.attribute(css(".marker:first-child"), "style") else panic("it has no style")
  margin =
    style.cut_text("--margin:").1?.cut('p').0.trim().to_float() else panic("it has no margin")
  boxes.map(box => BoundingBox { ..box, x: box.x + margin, width: box.width - 2.0 * margin })
}

// The thread hangs clear of these markers, and the points that steer its curve are all below them.
fn expect_to_pass(thread: ThreadPath, loom: BoundingBox, others: [BoundingBox]) {
  for marker in others {
    x = loom.x + thread.top_x * loom.width / 100.0
    expect marker.width > 3.0 and (x < marker.x - 1.5 or x > marker.x + marker.width + 1.5)
    highest = thread.curve_top else panic("it doesn't hang")
    expect loom.y + highest * loom.height / 100.0 > marker.y + marker.height + 3.0
  }
}

fn expect_apart(boxes: [BoundingBox]) {
  for i, box in boxes { expect boxes[..i].filter(other => other.overlaps(box)) == [] }
}

fn expect_tidy_shelf(tab: BrowserTab, keys: BoundingBox) {
  places = tab.bounding_boxes(css(".shelf :is(.phrase, .marker)"))
  expect_apart(places)
  expect not tab.overflows_horizontally(css("html"))
  expect tab.bounding_box(role(:group, "Keyboard")) == keys
}

fn expect_legible_labels(tab: BrowserTab) {
  expect_apart(tab.bounding_boxes(css(".label, .caption")))
  expect not tab.overflows_horizontally(css(".label"))
}

test "a reply from ten phrases has ten threads, and the keys stay where they were" {
  set_time_limit(120s)
  (width, height) = each((390, 760), (844, 390), (1280, 800))
  tab = open_with(ladder)
  tab.set_frame_rate(4)
  tab.resize(width, height)
  keys = tab.bounding_box(role(:group, "Keyboard"))
  play(tab, "C")
  wait(6s)
  expect Speaker.reply() == "D4 E4 F4 G4 A4 B4 C5 D5 E5 F5"
  expect tab.count(css(".loom .thread")) == 10
  expect_threads(tab, [1, 2, 3, 4, 5, 6, 7, 8, 9, 10])
  expect_tidy_shelf(tab, keys)
  expect "{markers(tab)} {shelved(tab)}" == "1 2 3 4 5 6 7 8 9 10"
  expect tab.texts(css(".source")).join(" ") == "1 2 3 4 5 6 7 8 9 10"
  expect_legible_labels(tab)
}

// Straight down, the thread of phrase 7 would run through the second marker.
test "a card's thread slants to a gap between the markers, and goes on from there unbroken" {
  set_time_limit(120s)
  tab = open_with(ladder)
  tab.set_frame_rate(4)
  tab.resize(390, 760)
  play(tab, "C")
  wait(6s)
  roll = ".shelf [aria-label='Phrase 7'] .roll"
  card = tab.bounding_box(css(roll))
  gap = tab.bounding_box("Show phrase 3").x
  expect number_in(tab, "{roll} .thread", "x1") == number_in(tab, "{roll} .lent", "x1")
  expect (card.x + number_in(tab, "{roll} .thread", "x2") * card.width / 100.0 - gap).abs() < 0.5
  expect thread_of(tab, 6).top_x.to_fixed(2).starts_with((gap / 3.9).to_fixed(1))

  // The full list has no markers to avoid.
  tab.click("10 phrases")
  listed = ".cards [aria-label='Phrase 7'] .thread"
  expect number_in(tab, listed, "x1") == number_in(tab, listed, "x2")
}

fn markers(tab: BrowserTab) -> Text { tab.texts(css(".marker")).join(" ") }

// This returns when B4, from phrase 6, has begun.
fn halfway_up_the_scale() -> BrowserTab {
  tab = open_with(ladder)
  tab.set_frame_rate(20)
  tab.resize(390, 760)
  play(tab, "C")
  wait(2800ms)
  expect markers(tab) == "1 2" and shelved(tab) == "3 4 5 6"
  tab
}

test "a marker that's pressed in any way becomes a card, and the reply goes on" {
  set_time_limit(120s)
  tab = halfway_up_the_scale()
  match each("click", "tap", "enter", "space") {
    "click" => tab.click("Show phrase 2")
    "tap" => tab.tap("Show phrase 2")
    key => tab.press_in("Show phrase 2", key)
  }

  expect markers(tab) == "1 3" and shelved(tab) == "2 4 5 6" and tab.is_focused("Play phrase 2")
  wait(3s)
  expect Speaker.reply() == "D4 E4 F4 G4 A4 B4 C5 D5 E5 F5" and shelved(tab) == "2 8 9 10"
  expect_threads(tab, [1, 2, 3, 4, 5, 6, 7, 8, 9, 10])
  tab.click("Erase phrase 2")
  expect tab.count(css(".thread")) == 0 and markers(tab) == "" and tab.is_visible("9 phrases")
}

test "the markers that were pressed last get the cards, however many she presses" {
  tab = halfway_up_the_scale()
  wait(3s)
  for number in [1, 2, 3, 4, 5, 1] {
    tab.click("Show phrase {number}")
    wait(600ms)
  }

  expect shelved(tab) == "1 3 4 5" and markers(tab) == "2 6 7 8 9 10"
}

test "markers go with their reply, and so does a card that she asked for" {
  tab = halfway_up_the_scale()
  tab.click("Show phrase 1")
  if each(true, false) {
    tab.key_down("a")
    expect shelved(tab) == "7 8 9 10"
  } else {
    tab.click("Play phrase 6")
    expect shelved(tab) == "6 7 8 9"
  }

  expect markers(tab) == ""
}

// Every pair of two different keys from C♯4 to `highest`. As each is a phrase, any two notes of a
// reply tell which phrase the second is from.
fn pairs_up_to(highest: Pitch) -> List<(Pitch, Pitch)> {
  var pairs = List<(Pitch, Pitch)>()
  for first in 61..=highest {
    for second in 61..=highest {
      if first != second { pairs.push((first, second)) }
    }
  }

  pairs
}

fn open_with_pairs(pairs: [(Pitch, Pitch)], gap: Millis, hold: Millis) -> BrowserTab {
  tab = open_with_notes(pairs.map(((first, second)) => [
    Note { pitch: first, gap, hold },
    Note { pitch: second, gap, hold },
  ]))

  tab.set_frame_rate(1)
  tab
}

// The sources of the notes that are on the loom, in the reply to a call that ended on D4.
fn sources_among(pairs: [(Pitch, Pitch)], tab: BrowserTab) -> List<Int> {
  names = pairs.map(((first, second)) => "{pitch_name(first)} {pitch_name(second)}")
  List.filled_by(tab.count(css(".borrowed")), i => {
    before = if i == 0 { "D4" } else { Speaker.mirrored[i - 1].name }
    1 + (names.find("{before} {Speaker.mirrored[i].name}") else panic("she never played that"))
  })
}

test "each note of the longest reply has its thread, and no numbers overlap, on a small phone" {
  set_time_limit(120s)
  pairs = pairs_up_to(77)
  tab = open_with_pairs(pairs, 300, 200)
  tab.resize(320, 640)
  keys = tab.bounding_box(role(:group, "Keyboard"))
  play(tab, "{"C".repeat(47)}D")
  wait(18s)
  sources = sources_among(pairs, tab)
  expect pairs.size == 272 and sources.size == 48 and Set.of(sources).size > 36
  expect_threads(tab, sources)
  expect_tidy_shelf(tab, keys)
  expect_legible_labels(tab)
}

// With few keys, a reply comes back to its earlier sources. With slow notes, the ribbon scrolls and
// cuts some of them in two.
test "in any window and at any point of a reply, each note in view has a thread to its source" {
  set_time_limit(120s)
  (highest, gap) = each((63, 2000), (65, 10), (77, 1500))
  (width, height) = each((320, 640), (568, 320), (1900, 1200))
  pairs = pairs_up_to(highest)
  tab = open_with_pairs(pairs, gap, gap)
  tab.resize(width, height)
  keys = tab.bounding_box(role(:group, "Keyboard"))
  play(tab, "CD")
  wait(3s)
  for _ in 0..3 {
    wait(Duration.from_ms(gap * 4))
    expect_threads(tab, sources_among(pairs, tab))
    expect_tidy_shelf(tab, keys)
    expect_legible_labels(tab)
  }
}

fn hue_of(tab: BrowserTab, target: Str) -> Text {
  style = tab.attribute(target, "style") else panic("it has no style")
  style.cut_text("--hue:").1?.cut(';').0.trim() else panic("it has no hue")
}

fn hue_of_note(tab: BrowserTab, i: Int) -> Text { hue_of(tab, css(note_group(i))) }

test "phrases 1 and 12 have different colors in a reply that borrows from both" {
  var tunes: List<Str> = List.filled(12, "AB")
  tunes[0] = "CD"
  tunes[11] = "DE"
  tab = open_with(tunes)
  tab.set_frame_rate(4)
  play(tab, "C")
  wait(3s)
  expect Speaker.reply() == "D4 E4" and hue_of_note(tab, 0) != hue_of_note(tab, 1)
  expect hue_of_note(tab, 0) == hue_of(tab, place_of(1))
  expect hue_of_note(tab, 1) == hue_of(tab, place_of(12))
}

// The sources climb by semitones, and between them are phrases that the reply never reaches. With
// ten of those each time, every source would have the same color if it went by its number.
test "eleven sources have eleven colors, which are the same wherever each is shown" {
  set_time_limit(120s)
  spacings = each([1], [11], [3, 8], [1, 10, 11])
  var pairs = List<(Pitch, Pitch)>(), sources = List<Int>()
  for i in 0..11 {
    pairs.grow_by(spacings[i % spacings.size] - 1, (76, 77))
    pairs.push((60 + i, 61 + i))
    sources.push(pairs.size)
  }

  tab = open_with_pairs(pairs, 500, 500)
  tab.set_frame_rate(4)
  play(tab, "C")
  wait(1s)
  var hues = List<Text>()
  for i, source in sources {
    wait(500ms)
    hues.push(hue_of(tab, css(".glass")))
    expect hue_of(tab, css(".source", text: "{source}")) == hues[i]
  }

  expect Set.of(hues).size == 11 and tab.count(css(".marker")) == 2
  tab.click("{pairs.size} phrases")
  for i, source in sources {
    expect hue_of_note(tab, i) == hues[i] and hue_of(tab, place_of(source)) == hues[i]
    expect hue_of(tab, css(".cards [aria-label='Phrase {source}']")) == hues[i]
  }
}

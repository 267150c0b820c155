// Chooses the phrases for the shelf, and places them. Positions are percentages of its width.
import ./notes { Phrase }
import ./roll

const narrowest_card = 130
const widest_card = 200

// A marker is this much wider than the longest number in its row, as far as there's room.
const marker_padding = 26

// It leaves out its number if it would have less to spare than this.
const least_marker_padding = 4

// This much is left clear on each side of a marker, for threads to pass. A crowded row has less.
const marker_margin = 5
const least_marker_margin = least_marker_padding / 2

pub data Marker { key number: Int, shows_number: Bool }

// Each card is `slot` wide, and the first is at `left`, which centers the row. The markers are in a
// row below them. That starts from the left edge, so that one more doesn't move the others.
pub data Shelving {
  phrases: List<Phrase>,
  slot: F64,
  left: F64,
  markers: List<Marker>,
  marker_slot: F64,
  margin_pixels: Int,
}

// If the phrases don't all fit, those numbered in `wanted` get the first places, and the newest get
// the rest. They stay in the order they were played. `sources` are those that threads lead to.
pub fn arrange(phrases: [Phrase], wanted: [Int], sources: [Int], shelf_width: Int) -> Shelving {
  // However many sources there are, each has either a card or a marker.
  claim every source in sources {
    result.phrases.any(it => it.number == source) != result.markers.any(it => it.number == source)
  }

  claim every marker in result.markers { sources.has(marker.number) }

  room = (shelf_width / narrowest_card).clamp(4, 10)
  var chosen = Set<Int>()
  for number in wanted.list() + phrases.map(phrase => phrase.number).reversed() {
    if chosen.size < room { chosen.add(number) }
  }

  shown = phrases.filter(phrase => chosen.has(phrase.number))
  slot = 100.0 / F64(max(shown.size, (shelf_width / widest_card).clamp(3, 7)))
  marked = Set.of(sources).keys().filter(source => not shown.any(it => it.number == source))
  pixels = marker_pixels(marked, shelf_width)
  is_roomy = marked.all(number => {
    F64(roll.number_pixels(number) + least_marker_padding + 2 * marker_margin) <= pixels
  })

  Shelving {
    phrases: shown,
    slot,
    left: (100.0 - slot * F64(shown.size)) / 2.0,
    markers: marked.map(number => Marker {
      number,
      shows_number: F64(roll.number_pixels(number) + least_marker_padding) <= pixels,
    }),
    marker_slot: 100.0 * pixels / F64(shelf_width),
    margin_pixels: if is_roomy { marker_margin } else { least_marker_margin },
  }
}

fn marker_pixels(numbers: [Int], shelf_width: Int) -> F64 {
  longest = numbers.map(number => roll.number_pixels(number)).max() else return 0.0
  min(F64(longest + marker_padding), F64(shelf_width) / F64(numbers.size))
}

// Where the thread of a note of a phrase leaves the shelf: at its card's edge, or else its marker.
pub fn Shelving.x_of(self, number: Int, note: Int) -> F64? {
  if @markers.find_where(marker => marker.number == number) is some(place) {
    return @marker_slot * (F64(place) + 0.5)
  }

  place = try @phrases.find_where(phrase => phrase.number == number)
  dash = try roll.dashes(@phrases[place].notes).get(note)
  @card_left(place) + @slot * @way_out(number, dash.left) / 100.0
}

// Where a thread leaves a phrase's card, if its note is at `x`. Both are percentages of the card.
// Over a marker it would seem to end there, so it makes for the nearest gap that's under the card.
pub fn Shelving.way_out(self, number: Int, x: F64) -> F64 {
  place = @phrases.find_where(phrase => phrase.number == number) else return x
  row_start = -100.0 * @card_left(place) / @slot
  width = 100.0 * @marker_slot / @slot
  if @markers.is_empty() or x >= row_start + width * F64(@markers.size) { return x }
  before = row_start + width * ((x - row_start) / width).floor()
  after = before + width
  if before <= 0.0 and after < 100.0 { return after }
  if before > 0.0 and after >= 100.0 { return before }
  if x - before < after - x { before } else { after }
}

fn Shelving.card_left(self, place: Int) -> F64 { @left + @slot * F64(place) }

// Chooses the phrases for the shelf, and places them. Positions are percentages of its width.
import ./notes { Phrase }
import ./roll

const narrowest_card = 130
const widest_card = 200

// A marker is this much wider than the longest number in its row, as far as there's room.
const marker_padding = 26

// It leaves out its number if it would have less to spare than this.
const least_marker_padding = 4

pub data Marker { key number: Int, shows_number: Bool }

// Each card is `slot` wide, and the first is at `left`, which centers the row. The markers are in a
// row below them. That starts from the left edge, so that one more doesn't move the others.
pub data Shelving {
  phrases: List<Phrase>,
  slot: F64,
  left: F64,
  markers: List<Marker>,
  marker_slot: F64,
}

// If the phrases don't all fit, those numbered in `wanted` get the first places, and the newest get
// the rest. They stay in the order they were played. `sources` are those that threads lead to.
pub fn arrange(phrases: [Phrase], wanted: [Int], sources: [Int], shelf_width: Int) -> Shelving {
  // However many sources there are, each has either a card or a marker.
  claim every source in sources {
    result.phrases.any(it => it.number == source) != result.markers.any(it => it.number == source)
  }

  claim every marker in result.markers { sources.has(marker.number) }

  room = (shelf_width / narrowest_card).clamp(4, 10)
  var chosen = Set<Int>()
  for number in wanted.list() + phrases.map(phrase => phrase.number).reversed() {
    if chosen.size < room { chosen.add(number) }
  }

  shown = phrases.filter(phrase => chosen.has(phrase.number))
  slot = 100.0 / F64(max(shown.size, (shelf_width / widest_card).clamp(3, 7)))
  marked = Set.of(sources).keys().filter(source => not shown.any(it => it.number == source))
  pixels = marker_pixels(marked, shelf_width)
  Shelving {
    phrases: shown,
    slot,
    left: (100.0 - slot * F64(shown.size)) / 2.0,
    markers: marked.map(number => Marker {
      number,
      shows_number: F64(roll.number_pixels(number) + least_marker_padding) <= pixels,
    }),
    marker_slot: 100.0 * pixels / F64(shelf_width),
  }
}

fn marker_pixels(numbers: [Int], shelf_width: Int) -> F64 {
  longest = numbers.map(number => roll.number_pixels(number)).max() else return 0.0
  min(F64(longest + marker_padding), F64(shelf_width) / F64(numbers.size))
}

// Where a thread from a note of a phrase ends: at that note on its card, or else at its marker.
pub fn Shelving.x_of(self, number: Int, note: Int) -> F64? {
  if @markers.find_where(marker => marker.number == number) is some(place) {
    return @marker_slot * (F64(place) + 0.5)
  }

  place = try @phrases.find_where(phrase => phrase.number == number)
  dash = try roll.dashes(@phrases[place].notes).get(note)
  @left + @slot * (F64(place) + dash.left / 100.0)
}

// Chooses the phrases for the shelf, and places them. Positions are percentages of its width.
import ./notes { Phrase }
import ./roll

const narrowest_card = 130
const widest_card = 200

// Each card is `slot` wide, and the first is at `left`, which centers the row.
pub data Shelving { phrases: List<Phrase>, slot: F64, left: F64 }

// If the phrases don't all fit, those numbered in `wanted` get the first places, so that threads
// have somewhere to end, and the newest get the rest. They stay in the order they were played.
pub fn arrange(phrases: [Phrase], wanted: [Int], shelf_width: Int) -> Shelving {
  room = (shelf_width / narrowest_card).clamp(4, 10)
  var chosen = Set<Int>()
  for number in wanted.list() + phrases.map(phrase => phrase.number).reversed() {
    if chosen.size < room { chosen.add(number) }
  }

  shown = phrases.filter(phrase => chosen.has(phrase.number))
  slot = 100.0 / F64(max(shown.size, (shelf_width / widest_card).clamp(3, 7)))
  Shelving { phrases: shown, slot, left: (100.0 - slot * F64(shown.size)) / 2.0 }
}

// Where a note of a phrase begins, or none if that phrase isn't on the shelf.
pub fn Shelving.x_of(self, number: Int, note: Int) -> F64? {
  place = try @phrases.find_where(phrase => phrase.number == number)
  dash = try roll.dashes(@phrases[place].notes).get(note)
  @left + @slot * (F64(place) + dash.left / 100.0)
}

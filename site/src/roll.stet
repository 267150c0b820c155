// Where a phrase's notes are drawn on its card. Positions are percentages of the card's picture.
import ./notes { Note }
import ./timeline

pub data Dash { left: F64, right: F64, y: F64 }

const side_margin = 13.0
const top_margin = 16.0

// A phrase with a narrower range than this is drawn flatter, so that a step doesn't look like a
// leap.
const least_range = 7

pub fn dashes(notes: [Note]) -> List<Dash> {
  cues = timeline.cues(notes, 0)
  scale = (100.0 - 2.0 * side_margin) / F64(max(timeline.end_of(cues), 1))
  pitches = notes.map(note => note.pitch)
  low = pitches.min() else return []
  high = pitches.max() else return []
  middle = F64(low + high) / 2.0
  step = (100.0 - 2.0 * top_margin) / F64(max(high - low, least_range))
  cues.map(cue => Dash {
    left: side_margin + F64(cue.start) * scale,
    right: side_margin + F64(cue.end) * scale,
    y: 50.0 - (F64(cue.pitch) - middle) * step,
  })
}

// About how wide a phrase's number is, on a marker or a label.
pub fn number_pixels(number: Int) -> Int { 7 * "{number}".size }

test "a phrase fills its card, with higher notes further up" {
  notes = [Note { pitch: 60, gap: 0, hold: 250 }, Note { pitch: 68, gap: 500, hold: 500 }]
  expect dashes(notes).map(it => (it.left.round(), it.right.round(), it.y)) == [
    (13.0, 32.0, 84.0),
    (50.0, 87.0, 16.0),
  ]
}

// A few phrases for someone who'd like to listen first. They share passages, so that there's plenty
// to splice.
import ./notes { Note, Pitch }

const beat = 230

pub const all: List<List<Note>> = [
  phrase([(64, 1), (67, 1), (69, 2), (72, 1), (69, 1), (67, 2), (64, 1), (62, 1), (60, 3)]),
  phrase([(72, 1), (74, 1), (76, 2), (74, 1), (72, 1), (69, 2), (67, 1), (69, 1), (72, 3)]),
  phrase([
    (60, 1), (62, 1), (64, 1), (67, 1), (69, 1), (72, 1), (74, 2), (76, 1), (74, 1), (72, 3),
  ]),
  phrase([(69, 1), (67, 1), (64, 2), (62, 1), (64, 1), (67, 3)]),
]

// Each step is a pitch, and how many beats it lasts.
fn phrase(steps: [(Pitch, Int)]) -> List<Note> {
  List.filled_by(steps.size, i => Note {
    pitch: steps[i].0,
    gap: if i == 0 { 0 } else { steps[i - 1].1 * beat },
    hold: steps[i].1 * beat - 50,
  })
}

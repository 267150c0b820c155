// Lays notes out in time, to be played or drawn. Times are in milliseconds.
import ./notes { Note, Pitch }

pub data Cue { pitch: Pitch, start: Int, end: Int }

// The first note comes at `from`, whatever its gap was in the phrase that it came from.
pub fn cues(notes: [Note], from: Int) -> List<Cue> {
  claim result.size == notes.size
  claim every i, cue in result {
    cue.pitch == notes[i].pitch
      and cue.start == (if i == 0 { from } else { result[i - 1].start + notes[i].gap })
      and cue.end == cue.start + notes[i].hold
  }

  claim every i, cue in result {
    every earlier in 0..i { result[earlier].start <= cue.start }
  }

  var laid_out = List<Cue>(), start = from
  for i, note in notes {
    if i > 0 { start += note.gap }
    laid_out.push(Cue { pitch: note.pitch, start, end: start + note.hold })
  }

  laid_out
}

// When the last key is let go, which needn't be the last one that was pressed.
pub fn end_of(laid_out: [Cue]) -> Int { laid_out.map(cue => cue.end).max() else 0 }

pub fn held_at(laid_out: [Cue], time: Int) -> List<Pitch> {
  laid_out.filter(cue => cue.start <= time < cue.end).map(cue => cue.pitch)
}

test "a long note can outlast the one after it" {
  laid_out =
    cues([Note { pitch: 60, gap: 700, hold: 900 }, Note { pitch: 64, gap: 200, hold: 50 }], 1000)
  expect laid_out
    == [Cue { pitch: 60, start: 1000, end: 1900 }, Cue { pitch: 64, start: 1200, end: 1250 }]
  expect end_of(laid_out) == 1900
  expect held_at(laid_out, 1200) == [60, 64] and held_at(laid_out, 1250) == [60]
}

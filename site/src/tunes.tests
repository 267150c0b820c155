// Helpers that let a test write a tune as letters. Capitals are the lower octave, as in "CDEFGABc".
// A chord is in square brackets, in the order that its notes land.
import ./notes { Millis, Note, Phrase, Pitch }

const letters = "C.D.EF.G.A.Bc.d.ef"

pub fn pitches(letters_played: Str) -> List<Pitch> {
  letters_played.bytes.map(letter => 60 + (letters.find(letter) else panic("there's no such key")))
}

pub fn tune(letters_played: Str) -> List<Note> {
  var notes = List<Note>()
  for part in letters_played.split(']') {
    (singles, chord) = part.cut('[')
    for pitch in pitches(singles) { notes.push(Note { pitch, gap: 300, hold: 200 }) }
    for i, pitch in pitches(chord else "") {
      notes.push(Note { pitch, gap: if i == 0 { 300 } else { 10 }, hold: 200 })
    }
  }

  notes
}

// Each note is a pitch, a gap and a hold.
pub fn timed(notes: [(Pitch, Millis, Millis)]) -> List<Note> {
  notes.map(((pitch, gap, hold)) => Note { pitch, gap, hold })
}

pub fn spelled(notes: [Note]) -> Text {
  notes.map(note => Text(letters[note.pitch - 60..note.pitch - 59])).join("")
}

// The phrases are numbered from 1.
pub fn phrases_of(tunes: [Str]) -> List<Phrase> {
  List.filled_by(tunes.size, i => Phrase { number: i + 1, notes: tune(tunes[i]) })
}

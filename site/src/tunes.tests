// Helpers that let a test write a tune as letters. Capitals are the lower octave, as in "CDEFGABc".
import ./notes { Note, Phrase, Pitch }

const letters = "C.D.EF.G.A.Bc.d.ef"

pub fn pitches(letters_played: Str) -> List<Pitch> {
  letters_played.bytes.map(letter => 60 + (letters.find(letter) else panic("there's no such key")))
}

pub fn tune(letters_played: Str) -> List<Note> {
  pitches(letters_played).map(pitch => Note { pitch, gap: 300, hold: 200 })
}

pub fn spelled(notes: [Note]) -> Text {
  notes.map(note => Text(letters[note.pitch - 60..note.pitch - 59])).join("")
}

// The phrases are numbered from 1.
pub fn phrases_of(tunes: [Str]) -> List<Phrase> {
  List.filled_by(tunes.size, i => Phrase { number: i + 1, notes: tune(tunes[i]) })
}

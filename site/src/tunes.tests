// Helpers that let a test write a tune as letters. Capitals are the lower octave, as in "CDEFGABc".
// A chord is in square brackets, in the order that its notes land.
import ./memory { Memory }
import ./notes { Millis, Note, Phrase, Pitch }

const letters = "C.D.EF.G.A.Bc.d.ef"

// To the call "CD", these two give E and F from the first, and then G and B from the second.
pub const overlapping: List<Str> = ["CDEF", "AEFGB"]

// To the call "C", these give a scale with one note from each in turn.
pub const ladder: List<Str> = ["CD", "DE", "EF", "FG", "GA", "AB", "Bc", "cd", "de", "ef"]

pub fn pitches(letters_played: Str) -> List<Pitch> {
  letters_played.bytes.map(letter => 60 + (letters.find(letter) else panic("there's no such key")))
}

pub fn tune(letters_played: Str) -> List<Note> {
  var notes = List<Note>()
  for part in letters_played.split(']') {
    (singles, chord) = part.cut('[')
    for pitch in pitches(singles) { notes.push(Note { pitch, gap: 300, hold: 200 }) }
    for i, pitch in pitches(chord else "") {
      notes.push(Note { pitch, gap: if i == 0 { 300 } else { 10 }, hold: 200 })
    }
  }

  notes
}

// Each note is a pitch, a gap and a hold.
pub fn timed(notes: [(Pitch, Millis, Millis)]) -> List<Note> {
  notes.map(((pitch, gap, hold)) => Note { pitch, gap, hold })
}

pub fn spelled(notes: [Note]) -> Text {
  notes.map(note => Text(letters[note.pitch - 60..note.pitch - 59])).join("")
}

// The phrases are numbered from 1.
pub fn phrases_of(tunes: [Str]) -> List<Phrase> {
  List.filled_by(tunes.size, i => Phrase { number: i + 1, notes: tune(tunes[i]) })
}

pub fn memory_of(tunes: [Str]) -> Memory {
  var memory = Memory()
  for letters_played in tunes { _ = memory.keep(tune(letters_played)) }
  memory
}

// Each phrase's number and notes, with a * if it's favored.
pub fn listed(memory: Memory) -> List<Text> {
  memory.phrases.map(it => "{it.number} {spelled(it.notes)}{if it.is_favored { "*" } else { "" }}")
}

// Notes, and the phrases that are made of them.
import json { Json }

// Pitches are numbered as in MIDI. The keyboard runs from middle C up an octave and a half, to F.
pub const lowest_pitch = 60
pub const highest_pitch = 77

// Longer times are shortened to this, so that a key that was leaned on can't stall a reply.
pub const longest_millis = 4000

pub type Pitch = Int where lowest_pitch <= it <= highest_pitch
pub type Millis = Int where 0 <= it <= longest_millis

// `gap` is the time since the note before it began, so the notes of a chord have gaps near zero.
// `hold` is how long its key was down.
pub data Note is Json { pitch: Pitch, gap: Millis, hold: Millis }

pub data Phrase is Json { key number: Int, notes: List<Note>, is_favored: Bool = false }

// The same notes with the same stars, in the same order. Only the phrases' numbers may differ.
pub spec fn sound_alike(these: [Phrase], those: [Phrase]) -> Bool {
  these.size == those.size and every i in 0..these.size {
    these[i].notes == those[i].notes and these[i].is_favored == those[i].is_favored
  }
}

const letters: List<Text> = ["C", "C♯", "D", "D♯", "E", "F", "F♯", "G", "G♯", "A", "A♯", "B"]

pub fn pitch_name(pitch: Pitch) -> Text { "{letters[pitch % 12]}{pitch / 12 - 1}" }

expect pitch_name(60) == "C4"
expect pitch_name(70) == "A♯4"
expect pitch_name(77) == "F5"

// Equal temperament, with A4 at 440.
pub fn hertz(pitch: Pitch) -> F64 { 440.0 * 2.0.pow(F64(pitch - 69) / 12.0) }

expect hertz(69) == 440.0
expect hertz(60).to_fixed(2) == "261.63" and hertz(72).to_fixed(2) == "523.25"
expect hertz(77).to_fixed(2) == "698.46"

// What the page asks of its sound. synth.stet answers it, and a test can listen in its place.
import ./notes { Pitch }

pub type Voice = player | mirror

pub port Speaker {
  // These two follow a key that the player is holding.
  press(pitch: Pitch)
  release(pitch: Pitch)

  // Plays a whole note. It begins after `delay`, or `gap` after the note before it began, whichever
  // is later. Those differ once the sound has stood still. All three times are in milliseconds.
  play(voice: Voice, pitch: Pitch, delay: Int, gap: Int, hold: Int)

  // Whether a note that `play` was given has yet to end.
  has_notes_left() -> Bool

  // Silences everything that `play` was given, even if it has yet to begin.
  hush()
}

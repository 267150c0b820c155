// What the page asks of its sound. synth.stet answers it, and a test can listen in its place.
import ./notes { Pitch }

pub type Voice = player | mirror

pub port Speaker {
  // These two follow a key that the player is holding.
  press(pitch: Pitch)
  release(pitch: Pitch)

  // Plays a whole note, which begins after `delay`. Both times are in milliseconds.
  play(voice: Voice, pitch: Pitch, delay: Int, hold: Int)

  // Silences everything that `play` was given, even if it has yet to begin.
  hush()
}

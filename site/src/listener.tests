// A speaker that writes down what it's asked to play.
import ./notes { Pitch, pitch_name }
import ./speaker { Speaker, Voice }

pub data Listener { heard: List<Text> = [] }

pub Listener is Speaker {
  fn press(edit self, pitch: Pitch) { @heard.push("press {pitch_name(pitch)}") }
  fn release(edit self, pitch: Pitch) { @heard.push("release {pitch_name(pitch)}") }
  fn hush(edit self) { @heard.push("hush") }

  fn play(edit self, voice: Voice, pitch: Pitch, _delay: Int, _hold: Int) {
    @heard.push("{voice.name} {pitch_name(pitch)}")
  }
}

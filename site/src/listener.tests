// A speaker that writes down what it's asked to play.
import ./notes { Pitch, pitch_name }
import ./speaker { Speaker, Voice }

pub data Mirrored { name: Text, start: MonotonicTime, hold: Int }
pub data Listener { heard: List<Text> = [], mirrored: List<Mirrored> = [] }

pub Listener is Speaker {
  fn press(edit self, pitch: Pitch) { @heard.push("press {pitch_name(pitch)}") }
  fn release(edit self, pitch: Pitch) { @heard.push("release {pitch_name(pitch)}") }
  fn has_notes_left(self) -> Bool { false }
  fn hush(edit self) { @heard.push("hush") }

  fn play(edit self, voice: Voice, pitch: Pitch, delay: Int, _gap: Int, hold: Int) {
    start = Clock.monotonic() + Duration.from_ms(delay)
    if voice == :mirror {
      @mirrored.push(Mirrored { name: pitch_name(pitch), start, hold })
    }

    @heard.push("{voice.name} {pitch_name(pitch)}")
  }
}

pub fn Listener.clear(edit self) {
  @heard.clear()
  @mirrored.clear()
}

// The notes that the mirror has played.
pub fn Listener.reply(self) -> Text { @mirrored.map(it => it.name).join(" ") }

// Each of those with its start and end, in milliseconds from the first.
pub fn Listener.timed_reply(self) -> Text {
  @mirrored
    .map(it => {
      start = (it.start - @mirrored[0].start).ms()
      "{it.name} {start}-{start + it.hold}"
    })
    .join(", ")
}

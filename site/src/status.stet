// The line that says what's going on, with buttons to hear a reply again and to stop the mirror.
import ./captions
import ./library
import ./playback
import ./playhead
import ./repeats
import ./session

live caption = match playback.shown {
  _ if playback.repeating is some(ago) => captions.while_repeating(ago)
  some(exchange) if playback.is_playing => captions.while_playing(exchange, playhead.position)
  some(exchange) => captions.afterward(exchange, playhead.position)
  none if session.is_recording => "The mirror is listening…"
  none if library.phrases.is_empty() => "Play a few notes, and then pause."
  none => "Play something. The mirror answers when you pause."
}

pub view Status() {
  <div class="narration">
    <p class="caption" role="status">{@caption}</p>
    <button
      class="small again"
      disabled={not repeats.has_any}
      data-tip="Hear a reply again"
      data-tip-keys="Backspace"
      on.click={session.hear_again(event.time_stamp)}
    >
      "Again"
    </button>
    if playback.is_playing {
      <button
        class="small stop"
        data-tip="Or just play over it"
        data-tip-keys="Esc"
        on.click={playback.stop()}
      >
        "Stop"
      </button>
    }
  </div>
}

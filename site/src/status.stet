// The line that says what's going on, with a button to stop the mirror.
import ./captions
import ./library
import ./mirror
import ./session

live caption = match mirror.latest {
  some(exchange) if mirror.is_playing => captions.while_playing(exchange, mirror.playhead)
  some(exchange) => captions.afterward(exchange, mirror.playhead)
  none if session.is_recording => "The mirror is listening…"
  none if library.phrases.is_empty() => "Play a few notes, and then pause."
  none => "Play something. The mirror answers when you pause."
}

pub view Status() {
  <div class="narration">
    <p class="caption" role="status">{@caption}</p>
    if mirror.is_playing {
      <button
        class="small"
        data-tip="Or just play over it"
        data-tip-keys="Esc"
        on.click={mirror.interrupt()}
      >
        "Stop"
      </button>
    }
  </div>
}

// Draws the player's keyboard. input.stet says what her keys and pointers do on it.
import ./input
import ./keys { Key }
import ./library
import ./matching
import ./notes { pitch_name }
import ./session

live scores = matching.scores_of(library.phrases)

pub view Keyboard() {
  <div
    class="keyboard"
    role="group"
    aria-label="Keyboard"
    on.pointerdown={input.pointer_down(event)}
    on.pointermove={input.pointer_move(event)}
    on.pointerup={input.pointer_up(event)}
    on.pointercancel={input.pointer_up(event)}
    on.contextmenu.prevent={}
  >
    for it in keys.all { <PianoKey piano_key={it}/> }
  </div>
}

view PianoKey(piano_key: Key) {
  live is_known = matching.can_continue_from(@scores, piano_key.pitch)

  <div
    class="key"
    class.black={piano_key.is_black}
    class.down={session.keys_down.has(piano_key.pitch)}
    class.known={@is_known}
    role="img"
    aria-label={pitch_name(piano_key.pitch)}
    style.left="{piano_key.left() / keys.width * 100.0}%"
    style.width="{piano_key.width() / keys.width * 100.0}%"
    style.height="{if piano_key.is_black { keys.black_depth * 100.0 } else { 100.0 }}%"
  >
    <span>{piano_key.letter}</span>
  </div>
}

// The player's keyboard, for the mouse, for fingers and for the computer's keys.
import widgets/shortcuts
import ./keys { Key }
import ./library
import ./matching
import ./notes { pitch_name }
import ./session

live scores = matching.scores_of(library.phrases)

pub fn key_down(event: KeyEvent) {
  // A Mac reports no key as let go while Command is down.
  if event.key == "Meta" { session.release_all() }
  if shortcuts.keys_of(event) == "backspace" {
    event.prevent_default()
    if not event.repeat { session.hear_again() }
  }

  if event.ctrl or event.meta or event.alt { return }
  pitch = keys.pitch_of_code(event.code) else return
  event.prevent_default()
  if not event.repeat { session.press(:typed(event.code), pitch) }
}

pub fn key_up(event: KeyEvent) { session.release(:typed(event.code)) }

pub view Keyboard() {
  var pointers_down = Set<Int>()

  fn follow(event: PointerEvent) {
    if not @pointers_down.has(event.id) { return }
    match keys.pitch_at(event.x / event.width, event.y / event.height) {
      some(pitch) => session.press(:pointer(event.id), pitch)
      none => session.release(:pointer(event.id))
    }
  }

  fn lift(event: PointerEvent) {
    @pointers_down.swap_remove(event.id)
    session.release(:pointer(event.id))
  }

  // A button that's let go in another window may never be reported.
  task forget_on_leaving {
    loop {
      await Window.wait_for(["blur"])
      @pointers_down.clear()
    }
  }

  <div
    class="keyboard"
    role="group"
    aria-label="Keyboard"
    on.pointerdown={
      if event.button != 0 { return }
      @pointers_down.add(event.id)
      follow(event)
    }
    on.pointermove={follow(event)}
    on.pointerup={lift(event)}
    on.pointercancel={lift(event)}
    on.contextmenu.prevent={}
  >
    for it in keys.all { <PianoKey piano_key={it}/> }
  </div>
}

view PianoKey(piano_key: Key) {
  live is_known = matching.can_continue_from(@scores, piano_key.pitch)

  <div
    class="key"
    class.black={piano_key.is_black}
    class.down={session.keys_down.has(piano_key.pitch)}
    class.known={@is_known}
    role="img"
    aria-label={pitch_name(piano_key.pitch)}
    style.left="{piano_key.left() / keys.width * 100.0}%"
    style.width="{piano_key.width() / keys.width * 100.0}%"
    style.height="{if piano_key.is_black { keys.black_depth * 100.0 } else { 100.0 }}%"
  >
    <span>{piano_key.letter}</span>
  </div>
}

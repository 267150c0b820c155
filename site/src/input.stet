// Turns the browser's events into what she does at the keyboard, and notices when she leaves.
import browser
import widgets/shortcuts
import ./keys
import ./notes { Pitch }
import ./playback
import ./session
import ./stamps

// The key under each pointer that's pressed, if any. That isn't always a key that it holds, since
// the page may have let go of it for her. It then plays nothing until it comes onto another.
var key_under = Map<Int, Pitch?>()

// These listeners hear the whole window, even behind a dialog. The other events come from handlers,
// which don't: those of Page call `key_down` and `key_up`, and those of Keyboard do the pointers.
task listen_to_window {
  window.on_keydown(event => hear_key_first(event), capture: true)
  window.on_keyup(event => stamps.note_original(event), capture: true)
  window.on_blur(_ => let_go_of_everything())

  // Going to another page hides this one with no blur.
  window.on("visibilitychange", _ => leave_page())
  window.on_pagehide(_ => leave_page())
}

// A key or a button that's let go in another window may never be reported.
fn let_go_of_everything() {
  @key_under.clear()
  session.release_all(session.now())
}

// A page that's hidden may be closed or discarded before her pause is over.
fn leave_page() {
  let_go_of_everything()
  session.cut_phrase_short(session.now())
}

// Escape can't wait for `key_down`, since a tooltip or a dialog would take it first.
fn hear_key_first(event: KeyboardEvent) {
  stamps.note_original(event)
  if event.key != "Escape" or event.ctrl_key or event.alt_key or event.meta_key { return }

  // If there's something to stop, it takes another press to close a dialog.
  if session.is_recording or playback.is_playing {
    event.prevent_default()
    event.stop_propagation()
  }

  session.stop_everything(event.time_stamp)
}

pub fn key_down(event: KeyEvent) {
  at = stamps.time_of(event)

  // A Mac reports no key as let go while Command is down.
  if event.key == "Meta" { session.release_all(at) }
  if shortcuts.keys_of(event) == "backspace" {
    event.prevent_default()
    if not event.repeat { session.hear_again(at) }
  }

  if event.ctrl or event.meta or event.alt { return }
  pitch = keys.pitch_of_code(event.code) else return
  event.prevent_default()
  if not event.repeat { session.press(:typed(event.code), pitch, at) }
}

pub fn key_up(event: KeyEvent) { session.release(:typed(event.code), stamps.time_of(event)) }

pub fn pointer_down(event: PointerEvent) {
  if event.button != 0 { return }
  @key_under[event.id] = none
  follow(event)
}

pub fn pointer_move(event: PointerEvent) {
  // While another button is down, the browser reports the main one's release as a move.
  is_let_go = event.button == 0 and (stamps.whole_of(event).buttons & 1) == 0
  if is_let_go { pointer_up(event) } else { follow(event) }
}

pub fn pointer_up(event: PointerEvent) {
  @key_under.swap_remove(event.id)
  session.release(:pointer(event.id), event.time_stamp)
}

fn follow(event: PointerEvent) {
  if not @key_under.has(event.id) { return }
  for point in stamps.path_of(event) {
    under = keys.pitch_at(point.across, point.down)
    if @key_under[event.id] == under { continue }
    @key_under[event.id] = under
    match under {
      some(pitch) => session.press(:pointer(event.id), pitch, point.at)
      none => session.release(:pointer(event.id), point.at)
    }
  }
}

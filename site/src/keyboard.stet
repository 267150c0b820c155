// The player's keyboard, for the mouse, for fingers and for the computer's keys.
import browser
import widgets/shortcuts
import ./keys { Key }
import ./library
import ./matching
import ./mirror
import ./notes { Pitch, pitch_name }
import ./session

live scores = matching.scores_of(library.phrases)

// While nothing has the focus, Stet gives a key's handler a copy of the browser's event, which is
// stamped as the handler runs. Only the original says when the key moved.
var original: KeyboardEvent? = none

task note_originals {
  window.on_keydown(event => note_original(event), capture: true)
  window.on_keyup(event => note_original(event), capture: true)
}

// A copy is sent while its original is still being handled.
fn note_original(event: KeyboardEvent) {
  if @original is some(original) and original.event_phase != original.none { return }
  @original = event
}

// A page test has a clock of its own, which a handler's stamp follows and the browser's doesn't.
fn time_of(event: KeyEvent) -> F64 {
  is_browser_time = browser.event_of(event.handle)?.time_stamp == event.time_stamp
  if is_browser_time and @original is some(original) {
    original.time_stamp
  } else {
    event.time_stamp
  }
}

// A key handler wouldn't do, since a tooltip or a dialog takes Escape before that hears it.
task listen_for_escape {
  window.on_keydown(event => interrupt_on_escape(event), capture: true)
}

fn interrupt_on_escape(event: KeyboardEvent) {
  if event.key != "Escape" or event.ctrl_key or event.alt_key or event.meta_key { return }

  // If there's something to stop, it takes another press to close a dialog.
  if session.is_recording or mirror.is_playing {
    event.prevent_default()
    event.stop_propagation()
  }

  session.interrupt(event.time_stamp)
}

pub fn key_down(event: KeyEvent) {
  // A Mac reports no key as let go while Command is down.
  if event.key == "Meta" { session.release_all(time_of(event)) }
  if shortcuts.keys_of(event) == "backspace" {
    event.prevent_default()
    if not event.repeat { session.hear_again(time_of(event)) }
  }

  if event.ctrl or event.meta or event.alt { return }
  pitch = keys.pitch_of_code(event.code) else return
  event.prevent_default()
  if not event.repeat { session.press(:typed(event.code), pitch, time_of(event)) }
}

pub fn key_up(event: KeyEvent) { session.release(:typed(event.code), time_of(event)) }

fn whole_of(event: PointerEvent) -> browser.PointerEvent {
  browser.event_of(event.handle)?.as<browser.PointerEvent>() else panic("it's a pointer's event")
}

// While another button is down, the browser reports that as a move.
fn is_main_button_let_go(event: PointerEvent) -> Bool {
  event.button == 0 and (whole_of(event).buttons & 1) == 0
}

// Each key that a pointer has been over since its last event, and when. A busy page gets a single
// event for a whole slide.
fn path_of(event: PointerEvent) -> List<(Pitch?, F64)> {
  whole = whole_of(event)

  // Not every browser has these, and none does without https.
  moves = whole.get_coalesced_events() catch _ { [] }
  (moves + [whole]).map(move => {
    x = event.x + move.client_x - event.client_x
    y = event.y + move.client_y - event.client_y
    at = event.time_stamp + (move.time_stamp - whole.time_stamp)
    (keys.pitch_at(x / event.width, y / event.height), at)
  })
}

pub view Keyboard() {
  // The key that each one is on, if any. It stays on that even if the page lets go of it for her.
  var pointers_down = Map<Int, Pitch?>()

  fn follow(event: PointerEvent) {
    if not @pointers_down.has(event.id) { return }
    for (under, at) in path_of(event) {
      if @pointers_down[event.id] == under { continue }
      @pointers_down[event.id] = under
      match under {
        some(pitch) => session.press(:pointer(event.id), pitch, at)
        none => session.release(:pointer(event.id), at)
      }
    }
  }

  fn lift(event: PointerEvent) {
    @pointers_down.swap_remove(event.id)
    session.release(:pointer(event.id), event.time_stamp)
  }

  // A button that's let go in another window or page may never be reported.
  task forget_on_leaving {
    loop {
      await Window.wait_for(["blur", "visibilitychange", "pagehide"])
      @pointers_down.clear()
    }
  }

  <div
    class="keyboard"
    role="group"
    aria-label="Keyboard"
    on.pointerdown={
      if event.button != 0 { return }
      @pointers_down[event.id] = none
      follow(event)
    }
    on.pointermove={if is_main_button_let_go(event) { lift(event) } else { follow(event) }}
    on.pointerup={lift(event)}
    on.pointercancel={lift(event)}
    on.contextmenu.prevent={}
  >
    for it in keys.all { <PianoKey piano_key={it}/> }
  </div>
}

view PianoKey(piano_key: Key) {
  live is_known = matching.can_continue_from(@scores, piano_key.pitch)

  <div
    class="key"
    class.black={piano_key.is_black}
    class.down={session.keys_down.has(piano_key.pitch)}
    class.known={@is_known}
    role="img"
    aria-label={pitch_name(piano_key.pitch)}
    style.left="{piano_key.left() / keys.width * 100.0}%"
    style.width="{piano_key.width() / keys.width * 100.0}%"
    style.height="{if piano_key.is_black { keys.black_depth * 100.0 } else { 100.0 }}%"
  >
    <span>{piano_key.letter}</span>
  </div>
}

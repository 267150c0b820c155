// Recovers when she really moved a key or a pointer. A handler's event may stand in for earlier
// events of the browser's, and then its own time stamp is too late. Times are in milliseconds.
import browser

// A place where a pointer was, as shares of the width and height of the handler's element.
pub data Point { across: F64, down: F64, at: F64 }

// While nothing has the focus, Stet gives a key's handler a copy of the browser's event, which is
// stamped as the handler runs. Only the original says when the key moved.
var original: KeyboardEvent? = none

// This has to hear each key before its handler does. It hears a copy too, which is sent while its
// original is still being handled.
pub fn note_original(event: KeyboardEvent) {
  if @original is some(original) and original.event_phase != original.none { return }
  @original = event
}

pub fn time_of(event: KeyEvent) -> F64 {
  event.time_stamp - time_between(@original else panic("every key is noted first"), event.handle)
}

// Each place where a pointer has been since its last event. A busy page gets a single event for a
// whole slide.
pub fn path_of(event: PointerEvent) -> List<Point> {
  whole = whole_of(event)

  // Not every browser has these, and none does without https.
  moves = whole.get_coalesced_events() catch _ { [] }
  (moves + [whole]).map(move => Point {
    across: (event.x + move.client_x - event.client_x) / event.width,
    down: (event.y + move.client_y - event.client_y) / event.height,
    at: event.time_stamp - time_between(move, event.handle),
  })
}

// The browser's own event, which says more than the handler's.
pub fn whole_of(event: PointerEvent) -> browser.PointerEvent {
  browser.event_of(event.handle)?.as<browser.PointerEvent>() else panic("it's a pointer's event")
}

// How long before a handler's event an earlier one happened. Counting back by this keeps every time
// on the clock of the handlers' stamps.
fn time_between(earlier: Event, handled: EventHandle) -> F64 {
  later = browser.event_of(handled) else panic("its handler is still running")
  later.time_stamp - earlier.time_stamp
}

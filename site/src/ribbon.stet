// Where notes go on the ribbon, which shows the latest call and its reply. Positions are
// percentages of the loom, whose upper part is left for the threads.
import ./notes { Pitch, highest_pitch, lowest_pitch }
import ./roll { Dash }
import ./timeline { Cue }

const side_margin = 4.0
const top = 36.0
const bottom = 86.0

// While the shelf has markers, threads hang straight for this far, to get clear of them.
const drop = 18.0

// Room is left for this many milliseconds that are still to come.
const headroom = 600

// The ribbon shows `span` milliseconds, from `start`.
pub data Ribbon { start: Int, span: Int }

// The ribbon shrinks to fit all that has been played, until it would be too cramped, and then
// scrolls.
pub fn Ribbon.reaching(time: Int, width: Int) -> Ribbon {
  needed = time + headroom
  span = needed.clamp(max(width * 5, 4000), max(width * 22, 12_000))
  Ribbon { start: max(needed - span, 0), span }
}

pub fn Ribbon.x_of(self, time: Int) -> F64 {
  side_margin + (100.0 - 2.0 * side_margin) * F64(time - @start) / F64(@span)
}

pub fn y_of(pitch: Pitch) -> F64 {
  bottom - (bottom - top) * F64(pitch - lowest_pitch) / F64(highest_pitch - lowest_pitch)
}

// A note that's still sounding is drawn as far as `time`.
pub fn Ribbon.dash(self, cue: Cue, time: Int) -> Dash {
  Dash { left: @x_of(cue.start), right: @x_of(min(cue.end, time)), y: y_of(cue.pitch) }
}

// A curve that hangs from the shelf at `x`, and ends where the note begins, or at the left edge if
// that has scrolled out of view.
pub fn thread(x: F64, note: Dash, has_markers: Bool) -> Text {
  (from, to, y) = (x.to_fixed(2), max(note.left, 0.0).to_fixed(2), note.y.to_fixed(2))
  if has_markers { return "M {from} 0 V {drop} C {from} {top} {to} {drop + 4.0} {to} {y}" }
  "M {from} 0 C {from} 30 {to} 8 {to} {y}"
}

test "the ribbon shrinks, and then scrolls" {
  expect Ribbon.reaching(1000, 1000) == Ribbon { start: 0, span: 5000 }
  expect Ribbon.reaching(9400, 1000) == Ribbon { start: 0, span: 10_000 }
  expect Ribbon.reaching(29_400, 1000) == Ribbon { start: 8000, span: 22_000 }
}

test "a note grows while it sounds" {
  ribbon = Ribbon { start: 1000, span: 9200 }
  cue = Cue { pitch: 77, start: 2000, end: 3000 }
  expect ribbon.dash(cue, 2500) == Dash { left: 14.0, right: 19.0, y: 36.0 }
  expect ribbon.dash(cue, 9000).right == 24.0
}

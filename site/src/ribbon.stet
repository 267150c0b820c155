// Where notes go on the ribbon, which shows the latest call and its reply. Positions are
// percentages of the loom, whose upper part is left for the threads.
import ./notes { Pitch, highest_pitch, lowest_pitch }
import ./roll { Dash }
import ./timeline { Cue }

const side_margin = 4.0
const top = 36.0
const bottom = 86.0

// While the shelf has markers, threads hang straight for this far, to get clear of them. In a
// short window, the markers take up more of the loom.
const usual_drop = 18.0
const short_window_drop = 34.0

// Room is left for this many milliseconds that are still to come.
const headroom = 600

// These are in pixels. The gap allows for the browser's rounding.
const you_pixels = 28.0
const narrowest_label = 18
const label_padding = 6
const label_gap = 0.1

// The ribbon shows `span` milliseconds, from `start`.
pub data Ribbon { start: Int, span: Int }

// The ribbon shrinks to fit all that has been played, until it would be too cramped, and then
// scrolls.
pub fn Ribbon.reaching(time: Int, width: Int) -> Ribbon {
  needed = time + headroom
  span = needed.clamp(max(width * 5, 4000), max(width * 22, 12_000))
  Ribbon { start: max(needed - span, 0), span }
}

pub fn Ribbon.x_of(self, time: Int) -> F64 {
  side_margin + (100.0 - 2.0 * side_margin) * F64(time - @start) / F64(@span)
}

pub fn y_of(pitch: Pitch) -> F64 {
  bottom - (bottom - top) * F64(pitch - lowest_pitch) / F64(highest_pitch - lowest_pitch)
}

// A note that's still sounding is drawn as far as `time`.
pub fn Ribbon.dash(self, cue: Cue, time: Int) -> Dash {
  Dash { left: @x_of(cue.start), right: @x_of(min(cue.end, time)), y: y_of(cue.pitch) }
}

// A curve that hangs from the shelf at `x`, and ends where the note begins, or at the left edge if
// that has scrolled out of view.
pub fn thread(x: F64, note: Dash, has_markers: Bool, is_short: Bool) -> Text {
  (from, to, y) = (x.to_fixed(2), max(note.left, 0.0).to_fixed(2), note.y.to_fixed(2))
  if has_markers {
    drop = if is_short { short_window_drop } else { usual_drop }
    return "M {from} 0 V {drop} C {from} {top} {to} {drop + 4.0} {to} {y}"
  }

  "M {from} 0 C {from} 30 {to} 8 {to} {y}"
}

// What's written under the notes: a source's number, or "you" if `source` is none.
pub data Label { source: Int?, left: F64, width: F64 }

// Labels the call, and each passage that has room after the label before it. A passage is its
// starting time and its source.
pub fn Ribbon.labels(self, passages: [(Int, Int)], loom_width: Int) -> List<Label> {
  pixel = 100.0 / F64(loom_width)
  var labels: List<Label> = [Label { source: none, left: @x_of(0), width: you_pixels * pixel }]
  for (start, source) in passages {
    before = labels[labels.size - 1]
    left = @x_of(start)
    if left < before.left + before.width + label_gap * pixel { continue }
    pixels = max(roll.number_pixels(source) + label_padding, narrowest_label)
    labels.push(Label { source, left, width: F64(pixels) * pixel })
  }

  labels
}

test "the ribbon shrinks, and then scrolls" {
  expect Ribbon.reaching(1000, 1000) == Ribbon { start: 0, span: 5000 }
  expect Ribbon.reaching(9400, 1000) == Ribbon { start: 0, span: 10_000 }
  expect Ribbon.reaching(29_400, 1000) == Ribbon { start: 8000, span: 22_000 }
}

test "a note grows while it sounds" {
  ribbon = Ribbon { start: 1000, span: 9200 }
  cue = Cue { pitch: 77, start: 2000, end: 3000 }
  expect ribbon.dash(cue, 2500) == Dash { left: 14.0, right: 19.0, y: 36.0 }
  expect ribbon.dash(cue, 9000).right == 24.0
}

// Here a pixel is 10 ms. "you" takes 28 of them, one digit 18, and three digits 27.
test "a number is left out only if the label before it is in the way" {
  passages = [(270, 1), (290, 2), (460, 3), (480, 123), (740, 5), (760, 6), (760, 7)]
  labels = Ribbon { start: 0, span: 9200 }.labels(passages, 1000)
  expect labels.map(it => it.source) == [none, some(2), some(123), some(6)]
}

// The phrase that's being played, from its first note until the pause that ends it. Times are in
// milliseconds, on any clock that doesn't go back.
import ./notes { Millis, Note, Pitch, longest_millis }

data Stroke { pitch: Pitch, down: Int, up: Int? = none }

pub type Take { strokes: List<Stroke> = [] }

pub fn Take.new() -> Take { Take {} }

pub fn Take.is_empty(self) -> Bool { @strokes.is_empty() }

pub fn Take.press(edit self, pitch: Pitch, now: Int) { @strokes.push(Stroke { pitch, down: now }) }

pub fn Take.release(edit self, pitch: Pitch, now: Int) {
  for edit stroke in @strokes {
    if stroke.pitch == pitch and stroke.up is none { stroke.up = now }
  }
}

// A key that's still down counts as held until now.
pub fn Take.notes(self, now: Int) -> List<Note> {
  List.filled_by(@strokes.size, i => {
    stroke = @strokes[i]
    gap = if i == 0 { 0 } else { stroke.down - @strokes[i - 1].down }
    Note {
      pitch: stroke.pitch,
      gap: shortened(gap),
      hold: shortened((stroke.up else now) - stroke.down),
    }
  })
}

fn shortened(millis: Int) -> Millis { millis.clamp(0, longest_millis) }

test "overlapping and repeated notes each keep their own timing" {
  var played = Take()
  played.press(60, 1000)
  played.press(64, 1010)
  played.release(60, 1200)
  played.press(60, 1300)
  played.release(60, 1350)
  expect played.notes(1500) == [
    Note { pitch: 60, gap: 0, hold: 200 },
    Note { pitch: 64, gap: 10, hold: 490 },
    Note { pitch: 60, gap: 290, hold: 50 },
  ]
}

test "a key that's leaned on counts for four seconds" {
  var played = Take()
  played.press(60, 0)
  played.press(62, 60_000)
  expect played.notes(60_100).map(it => (it.gap, it.hold)) == [(0, 4000), (4000, 100)]
}

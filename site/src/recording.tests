import ./notes { Note }
import ./tunes { timed }

const pause = 700

test "overlapping and repeated notes each keep their own timing" {
  var played = Take()
  played.press(:pointer(1), 60, 1000)
  played.press(:pointer(2), 64, 1010)
  played.release(:pointer(1), 1200, pause)
  played.press(:pointer(1), 60, 1300)
  played.release(:pointer(1), 1350, pause)
  expect played.notes(1500) == [
    Note { pitch: 60, gap: 0, hold: 200 },
    Note { pitch: 64, gap: 10, hold: 490 },
    Note { pitch: 60, gap: 290, hold: 50 },
  ]
}

test "a key that's leaned on counts for four seconds" {
  var played = Take()
  played.press(:pointer(1), 60, 0)
  played.press(:pointer(2), 62, 60_000)
  expect played.notes(60_100).map(it => (it.gap, it.hold)) == [(0, 4000), (4000, 100)]
}

// Each grip's strokes, as (pitch, down, up). Two grips share each C. The first rest is a
// millisecond short of a pause, and the second is just long enough.
const grips: List<List<(Pitch, Int, Int)>> = [
  [(60, 0, 300), (64, 1199, 1300), (60, 2000, 2400)],
  [(60, 200, 500), (62, 2100, 2200)],
  [(62, 100, 150), (60, 2050, 2300)],
]

type Turn = Int where 0 <= it <= 2

test "the phrases are the same, whichever grip the page hears from first" (turns: List<Turn>) {
  var played = Take(), heard = [0, 0, 0]
  for id in turns.map(it => Int(it)) + [0, 1, 2].flat_map(id => List.filled(6, id)) {
    (pitch, down, up) = grips[id].get(heard[id] / 2) else continue
    if heard[id] % 2 == 0 {
      played.press(:pointer(id), pitch, down)
    } else {
      played.release(:pointer(id), up, pause)
    }

    heard[id] += 1
  }

  expect played.phrases(3000) == [
    timed([(60, 0, 500), (62, 100, 50), (64, 1099, 101)]),
    timed([(60, 0, 400), (62, 100, 100)]),
  ]
}

test "each grip holds its own key, even if the page hears of an earlier press later" {
  var played = Take()
  played.press(:pointer(1), 64, 100)
  played.press(:typed("KeyA"), 60, 50)
  expect played.key_held_by(:pointer(1)) == 64 and played.held_keys() == [64, 60]
  played.release(:pointer(1), 300, pause)
  expect played.key_held_by(:pointer(1)) is none and played.grips() == [:typed("KeyA")]
  expect played.notes(400) == timed([(60, 0, 350), (64, 50, 200)])
}

// How the mirrored hands stand on the reflected keys. A white key is 100 wide, and y runs down the
// glass, so the arms come from the top and the fingers point at the player's own.
import math { pi }
import ./keys
import ./notes { Pitch, lowest_pitch }

pub const key_width = 100.0
pub const glass_height = 350.0
pub const key_depth = 104.0

pub type Side = left | right

// These measure the left hand, from the middle of its knuckles. The right is the same, turned over.
// `reach` is how far to the side the fingertip falls when it's relaxed.
pub table Finger | base_x: F64 | base_y: F64 | reach: F64 | length: F64 | girth: F64 {
  thumb          | 46.0        | -66.0       | 150.0      | 122.0       | 20.0
  index          | 45.0        | -12.0       | 62.0       | 122.0       | 16.0
  middle         | 11.0        | -4.0        | 8.0        | 126.0       | 16.5
  ring           | -22.0       | -9.0        | -42.0      | 120.0       | 15.5
  little         | -52.0       | -22.0       | -94.0      | 106.0       | 13.5
}

const knuckles_y = 156.0
const white_touch_y = 272.0
const black_touch_y = 306.0

// A hand slides this far into the keys for a black one, or for the thumb or the little finger.
const lean = 32.0

// In a wide chord a finger can land this far from the middle of a white key.
const slack = 34.0

// A finger that isn't playing is lifted, and so looks shorter.
const lifted = 0.86

// `turn` is in degrees, clockwise from straight down, and `stretch` multiplies the finger's length.
pub data Bend { key finger: Finger, turn: F64, stretch: F64, is_down: Bool }
pub data Pose { x: F64, y: F64, bends: List<Bend> }

table fingering(pitch: Pitch) -> (Side, Finger) {
  60             => (:left, :little)
  61 or 62       => (:left, :ring)
  63 or 64       => (:left, :middle)
  65 or 66 or 68 => (:left, :index)
  67             => (:left, :thumb)
  69             => (:right, :thumb)
  70 or 71       => (:right, :index)
  72 or 73       => (:right, :middle)
  74 or 75       => (:right, :ring)
  else           => (:right, :little)
}

pub fn Side.direction(self) -> F64 {
  if self == :left { 1.0 } else { -1.0 }
}

// The hand is over the keys that it's holding, or else where it last played.
pub fn pose(side: Side, played: [Pitch], held: [Pitch]) -> Pose {
  holding = held.filter(pitch => side_for(pitch) == side)
  home: Pitch = if side == :left { 64 } else { 72 }
  last = played.last_where(pitch => side_for(pitch) == side) else home
  over: List<Pitch> = if holding.is_empty() { [last] } else { copy holding }

  x = over.sum(pitch => center(pitch) - finger_for(pitch).reach * side.direction()) / F64(over.size)
  is_leaning = holding.any(pitch => is_black(pitch) or finger_for(pitch) is :thumb | :little)
  y = knuckles_y + (if is_leaning { lean } else { 0.0 })
  bends = Finger.all.map(finger => {
    pitch = holding.last_where(it => finger_for(it) == finger) else return relax(finger)
    (touch_x, touch_y) = touch(pitch, x + finger.reach * side.direction())
    reach_for(finger, (touch_x - x) * side.direction(), touch_y - y)
  })

  Pose { x, y, bends }
}

fn side_for(pitch: Pitch) -> Side { fingering(pitch).0 }
fn finger_for(pitch: Pitch) -> Finger { fingering(pitch).1 }
fn center(pitch: Pitch) -> F64 { keys.all[pitch - lowest_pitch].center * key_width }
fn is_black(pitch: Pitch) -> Bool { keys.all[pitch - lowest_pitch].is_black }

// Where a fingertip lands on this key, as near as it can to where it would fall by itself.
fn touch(pitch: Pitch, relaxed_x: F64) -> (F64, F64) {
  if is_black(pitch) { return (center(pitch), black_touch_y) }
  (relaxed_x.clamp(center(pitch) - slack, center(pitch) + slack), white_touch_y)
}

fn reach_for(finger: Finger, x: F64, y: F64) -> Bend {
  (across, down) = (x - finger.base_x, y - finger.base_y)
  stretch = (across * across + down * down).sqrt() / finger.length
  Bend { finger, turn: -across.atan2(down) * 180.0 / pi, stretch, is_down: true }
}

fn relax(finger: Finger) -> Bend {
  turn = reach_for(finger, finger.reach, white_touch_y - knuckles_y).turn
  Bend { finger, turn, stretch: lifted, is_down: false }
}

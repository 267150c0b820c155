// Where the keys are. Distances are in white keys, from the keyboard's left edge.
import ./notes { Pitch, highest_pitch, lowest_pitch }

pub const width = 11.0
pub const black_width = 0.62

// How far down the keyboard the black keys come, as a share of its depth.
pub const black_depth = 0.6

// `code` is the computer key's position, so that the two rows are the same in any language.
pub data Key { key pitch: Pitch, code: Text, letter: Text, is_black: Bool, center: F64 }

pub const all: List<Key> = lay_out("AWSEDFTGYHUJKOLP;'")

fn lay_out(letters: Str) -> List<Key> {
  var keys = List<Key>(), whites = 0.0
  for pitch in lowest_pitch..=highest_pitch {
    letter = letters[pitch - lowest_pitch..pitch - lowest_pitch + 1]
    is_black = pitch % 12 is 1 | 3 | 6 | 8 | 10
    center = if is_black { whites } else { whites + 0.5 }
    keys.push(Key { pitch, code: code_of(letter), letter, is_black, center })
    if not is_black { whites += 1.0 }
  }

  keys
}

fn code_of(letter: Str) -> Text {
  match letter {
    ";" => "Semicolon"
    "'" => "Quote"
    else => "Key{letter}"
  }
}

pub fn Key.width(self) -> F64 {
  if @is_black { black_width } else { 1.0 }
}

pub fn Key.left(self) -> F64 { @center - @width() / 2.0 }

pub fn pitch_of_code(code: Str) -> Pitch? { all.first_where(it => it.code == code)?.pitch }

// `across` and `down` are shares of the keyboard's width and depth.
pub fn pitch_at(across: F64, down: F64) -> Pitch? {
  if not (0.0 <= down <= 1.0) { return none }
  x = across * width
  under = all.filter(it => it.left() <= x < it.left() + it.width())
  black = under.first_where(it => it.is_black and down < black_depth)
  (black else try under.first_where(it => not it.is_black)).pitch
}

expect pitch_of_code("KeyA") == 60 and pitch_of_code("KeyP") == 75 and pitch_of_code("Quote") == 77
expect pitch_of_code("KeyR") is none

test "a black key covers the white ones beside it, but only as far as it reaches" {
  expect pitch_at(0.9 / width, 0.3) == 61 and pitch_at(1.2 / width, 0.3) == 61
  expect pitch_at(0.9 / width, 0.7) == 60 and pitch_at(1.2 / width, 0.7) == 62
  expect pitch_at(2.9 / width, 0.3) == 64 and pitch_at(0.999, 0.3) == 77
  expect pitch_at(-0.01, 0.7) is none and pitch_at(0.5, 1.1) is none
}

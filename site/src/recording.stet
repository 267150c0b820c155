// What she has played since the last phrase ended. Times are those of her own presses and releases,
// in milliseconds. A busy page hears of those late, and of one grip's ahead of another's.
import ./notes { Millis, Note, Pitch, longest_millis }

// What holds a key down: one of the computer's keys, or a finger or the mouse.
pub type Grip = typed(code: Text) | pointer(id: Int)

const not_yet = Int.max_value()

// One press of a key. If nothing else is played before `pause_end`, it's the end of a phrase.
data Stroke { pitch: Pitch, down: Int, up: Int = not_yet, pause_end: Int = not_yet }

// `held` is the page's one record of what's down. For each grip that's holding a key, it has the
// place of that stroke.
pub type Take { strokes: List<Stroke> = [], held: Map<Grip, Int> = Map() }
  claim every i in 1..@strokes.size { @strokes[i - 1].down <= @strokes[i].down }
  // No key outlasts its phrase, which would keep the next one from ending.
  claim every _, place in @held { 0 <= place < @strokes.size }

pub fn Take.new() -> Take { Take {} }

pub fn Take.is_empty(self) -> Bool { @strokes.is_empty() }

pub fn Take.grips(self) -> List<Grip> { @held.keys() }

pub fn Take.held_keys(self) -> List<Pitch> { @held.map((_, place) => @strokes[place].pitch) }

pub fn Take.key_held_by(self, grip: Grip) -> Pitch? { @strokes[try @held.get(grip)].pitch }

pub fn Take.press(edit self, grip: Grip, pitch: Pitch, at: Int) {
  var place = @strokes.size
  while place > 0 and @strokes[place - 1].down > at { place -= 1 }
  @strokes.insert(place, Stroke { pitch, down: at })
  for _, edit other in @held {
    if other >= place { other += 1 }
  }

  @held[grip] = place
}

pub fn Take.release(edit self, grip: Grip, at: Int, pause: Int) {
  place = @held.swap_remove(grip) else return
  @strokes[place].up = at
  @strokes[place].pause_end = at + pause
}

// A key that's still down counts as held until now.
pub fn Take.notes(self, now: Int) -> List<Note> { notes_of(@struck(), now) }

// There's more than one phrase only if the page was too busy to notice a pause.
pub fn Take.phrases(self, now: Int) -> List<List<Note>> {
  strokes = @struck()
  var phrases = List<List<Note>>(), start = 0, pause_end = 0
  for i, stroke in strokes {
    pause_end = max(pause_end, stroke.pause_end)
    if i + 1 == strokes.size or strokes[i + 1].down >= pause_end {
      phrases.push(notes_of(strokes[start..=i], now))
      start = i + 1
    }
  }

  phrases
}

// A key that several grips hold at once is struck by the first, and let go by the last.
fn Take.struck(self) -> List<Stroke> {
  var struck = List<Stroke>(), latest = Map<Pitch, Int>()
  for stroke in @strokes {
    if latest.get(stroke.pitch) is some(i) and stroke.down < struck[i].up {
      if stroke.up > struck[i].up { struck[i] = Stroke { ..stroke, down: struck[i].down } }
    } else {
      latest[stroke.pitch] = struck.size
      struck.push(stroke)
    }
  }

  struck
}

fn notes_of(strokes: [Stroke], now: Int) -> List<Note> {
  List.filled_by(strokes.size, i => {
    Stroke { pitch, down, up, .. } = strokes[i]
    gap = if i == 0 { 0 } else { down - strokes[i - 1].down }
    end = if up == not_yet { now } else { up }
    Note { pitch, gap: shortened(gap), hold: shortened(end - down) }
  })
}

fn shortened(millis: Int) -> Millis { millis.clamp(0, longest_millis) }

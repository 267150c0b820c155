// Hears notes as a series of steps, each of which is a single note or a chord.
import ./notes { Note, Pitch, pitch_name }

// A chord's notes all begin within this many milliseconds of its first.
const chord_spread = 60

// A step's pitches from the lowest up, so that the order of her fingers makes no difference.
pub type Keys = List<Pitch> where it.size >= 1

// `start` is the place of its first note among those of its phrase. It has one note for each key.
pub type Step { pub readonly start: Size, pub readonly keys: Keys }
  // No key is in it twice, so the reply always has room for its first steps.
  claim @keys.size <= 18

pub fn Step.single(pitch: Pitch) -> Step { Step { start: 0, keys: [pitch] } }

pub fn Step.end(self) -> Int { @start + @keys.size }

pub fn Step.top(self) -> Pitch { @keys[@keys.size - 1] }

pub fn Step.is_chord(self) -> Bool { @keys.size > 1 }

pub fn Step.name(self) -> Text { @keys.map(pitch => pitch_name(pitch)).join("–") }

spec fn time_between(notes: [Note], earlier: Int, later: Int) -> Int {
  notes[earlier + 1..later + 1].sum(note => note.gap)
}

// The rule by which a note joins the step that began at `start`.
spec fn belongs(notes: [Note], start: Int, next: Int) -> Bool {
  time_between(notes, start, next) <= 60 and every earlier in start..next {
    notes[earlier].pitch != notes[next].pitch
      and time_between(notes, earlier, next) < notes[earlier].hold
  }
}

// The step has just the notes that belong to it, and their keys.
pub spec fn is_whole_step(notes: [Note], step: Step) -> Bool {
  step.end() <= notes.size
    and step.keys == notes[step.start..step.end()].map(note => note.pitch).sorted()
    and every next in step.start + 1..step.end() { belongs(notes, step.start, next) }
    and (step.end() == notes.size or not belongs(notes, step.start, step.end()))
}

pub fn steps_of(notes: [Note]) -> List<Step> {
  claim every step in result { is_whole_step(notes, step) }
  claim every step in result {
    step.keys.has(step.top()) and step.keys.all(it => it <= step.top())
  }

  // No note is lost, and none is in two steps.
  claim every i, step in result {
    step.start == if i == 0 { 0 } else { result[i - 1].end() }
  }

  claim (result.last()?.end() else 0) == notes.size

  var found = List<Step>(), start = 0
  while start < notes.size {
    step = step_starting_at(notes, start)
    start = step.end()
    found.push(step)
  }

  found
}

fn step_starting_at(notes: [Note], start: Size) -> Step {
  require start < notes.size
  claim result.start == start and is_whole_step(notes, result)

  var end = start + 1
  while end < notes.size and joins(notes, start, end) { end += 1 }
  proof pigeonhole_in_range(notes[start..end], note => note.pitch, 60, 78)
  Step { start, keys: notes[start..end].map(note => note.pitch).sorted() }
}

fn joins(notes: [Note], start: Size, next: Size) -> Bool {
  require start < next < notes.size
  claim result == belongs(notes, start, next)

  var since = 0
  for earlier in reverse start..next {
    since += notes[earlier + 1].gap
    Note { pitch, hold, .. } = notes[earlier]
    if since > chord_spread or since >= hold or pitch == notes[next].pitch { return false }
  }

  true
}

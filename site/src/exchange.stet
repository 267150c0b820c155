// A call and the mirror's reply to it, laid out on one timeline.
import ./notes { Note, Pitch }
import ./reply { Borrowed, Reply }
import ./steps { Step, steps_of }
import ./timeline { Cue }

// `call_number` is none if the call wasn't kept. `answer` has a cue for each note of the reply.
// `matched` are the notes of the call that the reply's first step follows from.
pub type Exchange {
  pub readonly call: List<Cue>,
  pub readonly call_steps: List<Step>,
  pub readonly call_number: Int?,
  pub readonly matched: List<Cue>,
  pub readonly reply: Reply,
  pub readonly answer: List<Cue>,
  pub readonly answer_start: Int,
  pub readonly end: Int,
}
  claim is_played_as(@reply.notes, @answer, @answer_start)
  // The mirror counts as playing, and so can be interrupted, until its last note is over.
  claim every cue in @answer { cue.end <= @end }

// The cues have the reply's pitches, in its order and in her rhythm. Each is held as long as she
// held it, or until the next splice, whichever comes sooner.
spec fn is_played_as(notes: [Borrowed], cues: [Cue], from: Int) -> Bool {
  cues.size == notes.size and every i, cue in cues {
    note = notes[i].note
    cue.pitch == note.pitch
      and cue.start == (if i == 0 { from } else { cues[i - 1].start + note.gap })
      and cue.start <= cue.end <= cue.start + note.hold
      and every later in i + 1..cues.size {
        if is_splice(notes, later) { cue.end <= cues[later].start }
      }
      and (cue.end == cue.start + note.hold or any later in i + 1..cues.size {
        is_splice(notes, later) and cue.end == cues[later].start
      })
  }
}

// A passage other than the first begins with this note.
spec fn is_splice(notes: [Borrowed], i: Int) -> Bool {
  0 < i < notes.size and not notes[i].runs_on_from(notes[i - 1])
}

pub fn Exchange.new(
  call_notes: [Note],
  call_number: Int?,
  take reply: Reply,
  pause: Int,
) -> Exchange {
  call = timeline.cues(call_notes, 0)
  call_steps = steps_of(call_notes)
  places = reply.choices.first()?.found.places_in(call_notes, call_steps) else []
  matched = places.map(place => call[place])
  answer_start = timeline.end_of(call) + pause
  answer = answer_cues(reply.notes, answer_start)
  end = max(answer_start, timeline.end_of(answer))
  Exchange { call, call_steps, call_number, matched, reply, answer, answer_start, end }
}

pub fn Exchange.renumbered(self, new_number: fn(Int) -> Int) -> Exchange {
  notes = @reply.notes.map(it => Borrowed { ..it, source: new_number(it.source) })
  Exchange { ..self, call_number: @call_number.map(new_number), reply: Reply { ..@reply, notes } }
}

// A held note would drone on under a passage that it never belonged to. So they're all let go at a
// splice.
fn answer_cues(notes: [Borrowed], from: Int) -> List<Cue> {
  claim is_played_as(notes, result, from)

  held = timeline.cues(notes.map(it => it.note), from)
  starts = passage_starts(notes)
  List.filled_by(held.size, i => {
    splice = starts.first_where(start => start > i) else return held[i]
    Cue { ..held[i], end: min(held[i].end, held[splice].start) }
  })
}

// The positions of the notes at which the mirror takes up a passage: its first, and each splice.
pub fn passage_starts(notes: [Borrowed]) -> List<Int> {
  claim every i: Int {
    result.has(i) == ((i == 0 and notes.size > 0) or is_splice(notes, i))
  }

  claim every later in 0..result.size {
    every earlier in 0..later { result[earlier] < result[later] }
  }

  List.filled_by(notes.size, i => i).filter(i => i == 0 or not notes[i].runs_on_from(notes[i - 1]))
}

// The notes of the reply that have begun by this time.
pub fn Exchange.sounded(self, time: Int) -> List<Borrowed> {
  @reply.notes.first_items(@answer.count(cue => cue.start <= time)).list()
}

// The steps of the call, and those that begin among this many notes of the reply.
pub fn Exchange.steps_heard(self, note_count: Size) -> List<Step> {
  var heard = @call_steps, played = 0
  for choice in @reply.choices {
    if played < note_count { heard.push(choice.step) }
    played += choice.step.keys.size
  }

  heard
}

// Every pitch that has begun by this time, in the call or the reply.
pub fn Exchange.pitches_by(self, time: Int) -> List<Pitch> {
  (@call + @answer).filter(cue => cue.start <= time).map(cue => cue.pitch)
}

// The phrases in this exchange: the call, if it was kept, and the source of each note.
pub fn Exchange.phrase_numbers(self) -> Set<Int> {
  claim every number: Int {
    result.has(number) == (@call_number == number or @reply.notes.any(it => it.source == number))
  }

  var numbers = Set.of(@reply.notes.map(it => it.source))
  if @call_number is some(number) { numbers.add(number) }
  numbers
}

// The phrases in this exchange, most needed first: the call, the sources that have been heard, from
// the latest back, and then those that are still to come. A number may come several times, and its
// first place is the one that counts.
pub fn Exchange.numbers_by_need(self, sounded_count: Size) -> List<Int> {
  sources = @reply.notes.map(it => it.source)
  var numbers = sources.first_items(sounded_count).reversed() + sources
  if @call_number is some(number) { numbers.insert(0, number) }
  numbers
}

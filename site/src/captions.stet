// Says in words what the mirror is doing, and why.
import ./exchange { Exchange, passage_starts }
import ./notes { pitch_name }
import ./reply { Borrowed }
import ./steps { Step }

// More numbers than this would take up too many lines on a phone.
const most_sources_listed = 6

pub fn while_playing(exchange: Exchange, time: Int) -> Text {
  sounded = exchange.sounded(time)
  start = passage_starts(sounded).last() else return "The mirror is listening…"
  Borrowed { source, found, .. } = sounded[start]
  heard = exchange.steps_heard(start)
  if found.is_by_top_note() {
    if start > 0 {
      return "It splices into phrase {source}, following {top_note(heard)}."
    }

    return "The mirror follows {top_note(heard)}, into phrase {source}, and carries on from there."
  }

  shared = heard.last_items(found.length)
  if start > 0 { splice(shared, source) } else { opening(shared, source) }
}

fn opening(shared: [Step], source: Int) -> Text {
  ending = match shared {
    [step] if step.is_chord() => "chord, {step.name()}, is"
    [_] => "note is"
    else => "{shared.size} {plural_for(shared)} are"
  }

  "Your last {ending} in phrase {source}, so the mirror carries on from there."
}

fn splice(shared: [Step], source: Int) -> Text {
  passage = match shared {
    [step] if step.is_chord() => "the shared chord {step.name()}"
    [_] => "1 shared note"
    else => "{shared.size} shared {plural_for(shared)}"
  }

  "It splices into phrase {source}, after {passage}."
}

fn plural_for(shared: [Step]) -> Str {
  chords = shared.count(step => step.is_chord())
  if chords == 0 { "notes" } else if chords == shared.size { "chords" } else { "steps" }
}

fn top_note(heard: [Step]) -> Text { "the top note, {pitch_name(heard[heard.size - 1].top())}" }

pub fn while_repeating(ago: Int) -> Text {
  if ago == 1 { "Again: the last reply." } else { "Again: {ago} replies ago." }
}

pub fn afterward(exchange: Exchange, time: Int) -> Text {
  sounded = exchange.sounded(time)
  was_stopped = time < exchange.end
  if sounded.is_empty() {
    return if was_stopped { "Your turn." } else { why_silent(exchange) }
  }

  var credit = "The mirror borrowed from {sources(sounded)}."

  // A reply of one passage may be over before she has read how it opened.
  if sounded[0].found.is_by_top_note() and passage_starts(sounded).size == 1 {
    credit.add(" It followed {top_note(exchange.call_steps)}.")
  }

  if was_stopped or exchange.reply.ending == :rested { return "{credit} Your turn." }
  choices = exchange.reply.choices
  "{credit} It stopped at {choices[choices.size - 1].step.name()}, since it knows nothing that follows."
}

fn why_silent(exchange: Exchange) -> Text {
  last = exchange.call_steps.last() else return "Your turn."
  "The mirror doesn't know what follows {last.name()} yet. Play a few notes, and end on a key with a dot."
}

fn sources(notes: [Borrowed]) -> Text {
  var numbers = notes.map(it => it.source).sorted()
  numbers.dedup()
  if numbers.size > most_sources_listed { return "{numbers.size} phrases" }
  var names = numbers.map(number => "{number}")
  last = names.pop() else ""
  if names.is_empty() { "phrase {last}" } else { "phrases {names.join(", ")} and {last}" }
}

// Says in words what the mirror is doing, and why.
import ./exchange { Exchange, passage_starts }
import ./notes { pitch_name }
import ./reply { Borrowed }

pub fn while_playing(exchange: Exchange, time: Int) -> Text {
  sounded = exchange.sounded(time)
  start = passage_starts(sounded).last() else return "The mirror is listening…"
  Borrowed { source, found, .. } = sounded[start]
  if start > 0 {
    return "It splices into phrase {source}, after {found.length.with_noun("shared note", "shared notes")}."
  }

  ending = if found.length == 1 { "note is" } else { "{found.length} notes are" }
  "Your last {ending} in phrase {source}, so the mirror carries on from there."
}

pub fn afterward(exchange: Exchange, time: Int) -> Text {
  sounded = exchange.sounded(time)
  was_stopped = time < exchange.end
  last = sounded.last() else return if was_stopped { "Your turn." } else { why_silent(exchange) }
  credit = "The mirror borrowed from {sources(sounded)}."
  if was_stopped or exchange.reply.ending == :rested { return "{credit} Your turn." }
  "{credit} It stopped at {pitch_name(last.note.pitch)}, since it knows nothing that follows."
}

fn why_silent(exchange: Exchange) -> Text {
  last = exchange.call.last() else return "Your turn."
  "The mirror doesn't know what follows {pitch_name(last.pitch)} yet. Play a few notes, and end on a key with a dot."
}

fn sources(notes: [Borrowed]) -> Text {
  var numbers = notes.map(it => it.source).sorted()
  numbers.dedup()
  var names = numbers.map(number => "{number}")
  last = names.pop() else ""
  if names.is_empty() { "phrase {last}" } else { "phrases {names.join(", ")} and {last}" }
}

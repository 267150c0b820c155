// Composes the mirror's reply to a call. It depends on nothing but its arguments, so a phrase that
// isn't among them can't sway it.
import json { Json }
import random
import ./matching { Match, is_longest_match, is_match, longest_matches, matching_ignores_numbers }
import ./notes { Note, Phrase, Pitch, sound_alike }

part reply_proofs

// Among equally long matches, one in a favored phrase is this many times as likely.
pub const favor_weight = 4

// How many of the latest notes the mirror keeps in mind once its reply has begun. Wherever two
// phrases share that many, they match equally well, and it may splice from one to the other.
pub type Reach = two | three | five | everything
pub Reach is Json

table reach_limit(reach: Reach) -> Size? {
  :two        => 2
  :three      => 3
  :five       => 5
  :everything => none
}

// A note of a reply. `source` is the number of the phrase that it was found in.
pub data Borrowed { note: Note, source: Int, found: Match }

// The mirror either rests because it has had its turn, or is stuck because nothing matches.
pub type Ending = rested | stuck

pub data Reply { notes: List<Borrowed>, ending: Ending }

// The mirror plays about as many notes as the call had, and then finishes the phrase that it's in.
pub const shortest_turn = 12
pub const longest_turn = 48

// The reply's first note follows from the whole call, and the others from what's within reach.
spec fn context_of(call: [Pitch], earlier: [Borrowed], reach: Reach) -> [Pitch] {
  heard = call + earlier.map(it => it.note.pitch)
  match reach_limit(reach) {
    some(limit) if earlier.size > 0 and heard.size > limit => heard[heard.size - limit..]
    else => heard
  }
}

// The note is copied, with its timing, from the place that it names.
spec fn is_true_to_source(phrases: [Phrase], borrowed: Borrowed) -> Bool {
  0 <= borrowed.found.phrase < phrases.size
    and phrases[borrowed.found.phrase].number == borrowed.source
    and phrases[borrowed.found.phrase].notes.get(borrowed.found.next) == borrowed.note
}

spec fn follows_on(
  phrases: [Phrase],
  call: [Pitch],
  earlier: [Borrowed],
  reach: Reach,
  borrowed: Borrowed,
) -> Bool {
  is_true_to_source(phrases, borrowed)
    and is_longest_match(phrases, context_of(call, earlier, reach), borrowed.found)
}

spec fn has_pair(phrases: [Phrase], first: Pitch, second: Pitch) -> Bool {
  any phrase in phrases {
    any i in 1..phrase.notes.size {
      phrase.notes[i - 1].pitch == first and phrase.notes[i].pitch == second
    }
  }
}

// The same notes in the same rhythm, from the same places. Only their sources' numbers may differ.
pub spec fn is_same_music(these: [Borrowed], those: [Borrowed]) -> Bool {
  these.size == those.size and every i in 0..these.size {
    these[i].note == those[i].note and these[i].found == those[i].found
  }
}

pub fn compose(phrases: [Phrase], call: [Pitch], reach: Reach, seed: Int) -> Reply {
  // Every consecutive pair of notes occurs in a kept phrase, as does the join with the call.
  claim every i in 1..result.notes.size {
    has_pair(phrases, result.notes[i - 1].note.pitch, result.notes[i].note.pitch)
  }

  claim if result.notes.size > 0 {
    has_pair(phrases, call[call.size - 1], result.notes[0].note.pitch)
  }

  // Each note continues the longest match of its context.
  claim every i, borrowed in result.notes {
    follows_on(phrases, call, result.notes[..i], reach, borrowed)
  }

  // The reply ends before it has had its turn only if nothing matches, and it never runs on.
  claim match result.ending {
    :stuck => every found: Match {
      not is_match(phrases, context_of(call, result.notes, reach), found)
    }
    :rested => result.notes.size >= shortest_turn
  }

  claim result.notes.size <= longest_turn
  claim terminates

  turn = call.size.clamp(shortest_turn, longest_turn)
  var rng = random.new(seed), notes = List<Borrowed>()
  while notes.size < longest_turn {
    // Adding a note doesn't change what came before any earlier one, so each stays a longest match.
    invariant every i, earlier in notes { follows_on(phrases, call, notes[..i], reach, earlier) }

    context = context_after(call, notes, reach)
    borrowed = borrow(phrases, context, notes.last()?.found, edit rng)
      else return Reply { notes, ending: :stuck }
    notes.push(borrowed)
    if notes.size >= turn and ends_its_phrase(phrases, borrowed.found) { break }
  }

  Reply { notes, ending: :rested }
}

fn context_after(call: [Pitch], earlier: [Borrowed], reach: Reach) -> List<Pitch> {
  claim result == context_of(call, earlier, reach)
  claim result.last()
    == if earlier.last() is some(latest) { latest.note.pitch } else { call.last() }

  var heard = call.list()
  if earlier.is_empty() { return heard }
  heard.append(earlier.map(it => it.note.pitch))
  heard.last_items(reach_limit(reach) else heard.size).list()
}

fn ends_its_phrase(phrases: [Phrase], found: Match) -> Bool {
  found.next == phrases[found.phrase].notes.size - 1
}

// Draws one of the longest matches, and takes the note that follows it.
fn borrow(
  phrases: [Phrase],
  context: [Pitch],
  previous: Match?,
  edit rng: random.Rng,
) -> Borrowed? {
  claim match result {
    some(borrowed) =>
      is_true_to_source(phrases, borrowed) and is_longest_match(phrases, context, borrowed.found)
    none => every found: Match { not is_match(phrases, context, found) }
  }

  claim if result is some(borrowed) {
    context.size > 0 and has_pair(phrases, context[context.size - 1], borrowed.note.pitch)
  }

  matches = longest_matches(phrases, context)
  if matches.is_empty() { return none }
  weights = matches.map(it => if phrases[it.phrase].is_favored { F64(favor_weight) } else { 1.0 })
  drawn = matches[rng.weighted(weights) else panic("every weight is positive")]

  // While phrases agree on the next pitch, hopping between them would only jumble their rhythms.
  pitch = note_at(phrases, drawn).pitch
  found = matches.first_where(it => runs_on(previous, it) and note_at(phrases, it).pitch == pitch)
    else drawn
  Borrowed { note: note_at(phrases, found), source: phrases[found.phrase].number, found }
}

fn note_at(phrases: [Phrase], found: Match) -> Note { phrases[found.phrase].notes[found.next] }

// Whether this is simply the next note of the same phrase, and so isn't a splice.
pub fn runs_on(previous: Match?, found: Match) -> Bool {
  previous is some(it) and it.phrase == found.phrase and it.next + 1 == found.next
}

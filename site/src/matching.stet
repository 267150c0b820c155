// Finds where the kept phrases carry on from the notes that have just been heard.
import ./notes { Note, Phrase, Pitch, sound_alike }

// In `phrases[phrase]`, the note at `next` comes just after the context's last `length` notes.
pub data Match { phrase: Int, next: Int, length: Int }

// The definition of a match, which the claims here and in reply.stet are stated by. A passage that
// ends its phrase isn't one, since there would be nothing to play next.
pub spec fn leads_up_to(context: [Pitch], notes: [Note], next: Int, length: Int) -> Bool {
  1 <= length <= context.size
    and length <= next < notes.size
    and every back in 1..=length { notes[next - back].pitch == context[context.size - back] }
}

pub spec fn is_match(phrases: [Phrase], context: [Pitch], found: Match) -> Bool {
  0 <= found.phrase < phrases.size
    and leads_up_to(context, phrases[found.phrase].notes, found.next, found.length)
}

pub spec fn is_longest_match(phrases: [Phrase], context: [Pitch], found: Match) -> Bool {
  is_match(phrases, context, found) and every other: Match {
    not is_match(phrases, context, other) or other.length <= found.length
  }
}

// How many of the notes before `next` are the same as those that end the context.
fn shared_length(context: [Pitch], notes: [Note], next: Int) -> Int {
  require 0 <= next < notes.size
  claim result >= 0
  claim every length: Int {
    leads_up_to(context, notes, next, length) == (1 <= length <= result)
  }

  var length = 0
  while length < min(next, context.size)
      and notes[next - length - 1].pitch == context[context.size - length - 1] {
    length += 1
  }

  length
}

spec fn comes_before(found: Match, phrase: Int, next: Int) -> Bool {
  found.phrase < phrase or (found.phrase == phrase and found.next < next)
}

// So no place is listed twice, which would double its odds.
pub spec fn is_in_order(matches: [Match]) -> Bool {
  every i in 1..matches.size {
    comes_before(matches[i - 1], matches[i].phrase, matches[i].next)
  }
}

// What the search knows when it has got as far as this phrase and note.
spec fn is_best_so_far(
  phrases: [Phrase],
  context: [Pitch],
  best: [Match],
  longest: Int,
  phrase: Int,
  next: Int,
) -> Bool {
  longest >= 1
    and (longest == 1 or best.size > 0)
    and every found in best {
      is_match(phrases, context, found)
        and found.length == longest
        and comes_before(found, phrase, next)
    }
    and is_in_order(best)
    and every other: Match {
      if is_match(phrases, context, other) and comes_before(other, phrase, next) {
        other.length < longest or best.has(other)
      }
    }
}

// Every place that matches as much of the context as any does, in the order they were played.
pub fn longest_matches(phrases: [Phrase], context: [Pitch]) -> List<Match> {
  claim every found in result { is_longest_match(phrases, context, found) }
  claim every found: Match {
    if is_longest_match(phrases, context, found) { result.has(found) }
  }

  claim is_in_order(result)
  claim result.is_empty() == every other: Match { not is_match(phrases, context, other) }

  var best = List<Match>(), longest = 1
  for phrase in 0..phrases.size {
    notes = phrases[phrase].notes
    for next in 0..notes.size {
      invariant is_best_so_far(phrases, context, best, longest, phrase, next)

      length = shared_length(context, notes, next)
      if length > longest {
        best.clear()
        longest = length
      }

      if length == longest { best.push(Match { phrase, next, length }) }
    }
  }

  best
}

// Whether any kept phrase goes on from this pitch.
pub fn can_continue_from(phrases: [Phrase], pitch: Pitch) -> Bool {
  claim result == any phrase in phrases {
    any next in 1..phrase.notes.size { phrase.notes[next - 1].pitch == pitch }
  }

  not longest_matches(phrases, [pitch]).is_empty()
}

pub proof fn matching_ignores_numbers(these: [Phrase], those: [Phrase], context: [Pitch]) {
  require sound_alike(these, those)
  claim longest_matches(these, context) == longest_matches(those, context)

  same_members_sorted(
    longest_matches(these, context),
    longest_matches(those, context),
    (a, b) => comes_before(a, b.phrase, b.next),
  )
}

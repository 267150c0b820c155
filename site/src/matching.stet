// Finds where the kept phrases carry on from the steps that have just been heard.
import ./notes { Note, Phrase, Pitch }
import ./steps { Step, steps_of }

// A phrase as the mirror hears it. Its number is left out, since that can show that an earlier
// phrase was erased, and so mustn't sway a reply.
pub data Score { steps: List<Step>, is_favored: Bool }

pub fn scores_of(phrases: [Phrase]) -> List<Score> {
  claim result.size == phrases.size and every i, score in result {
    score.steps == steps_of(phrases[i].notes) and score.is_favored == phrases[i].is_favored
  }

  phrases.map(phrase => Score { steps: steps_of(phrase.notes), is_favored: phrase.is_favored })
}

// In `scores[phrase]`, the step at `next` comes just after the context's last `length` steps. With
// a length of 0, only the top note of the last step is shared, so any whole step outranks it.
pub data Match { phrase: Int, next: Int, length: Int }

pub fn Match.is_by_top_note(self) -> Bool { @length == 0 }

// The definition of a match, which the claims here and in reply.stet are stated by. A passage that
// ends its phrase isn't one, since there would be nothing to play next.
pub spec fn leads_up_to(context: [Step], steps: [Step], next: Int, length: Int) -> Bool {
  0 <= length
    and max(length, 1) <= context.size
    and max(length, 1) <= next < steps.size
    and steps[next - 1].top() == context[context.size - 1].top()
    and every back in 1..=length { steps[next - back].keys == context[context.size - back].keys }
}

pub spec fn is_match(scores: [Score], context: [Step], found: Match) -> Bool {
  0 <= found.phrase < scores.size
    and leads_up_to(context, scores[found.phrase].steps, found.next, found.length)
}

pub spec fn is_longest_match(scores: [Score], context: [Step], found: Match) -> Bool {
  is_match(scores, context, found) and every other: Match {
    not is_match(scores, context, other) or other.length <= found.length
  }
}

// How many of the steps before `next` are the same as those that end the context. It's none if not
// even the top note is.
fn shared_length(context: [Step], steps: [Step], next: Int) -> Int? {
  require 0 <= next < steps.size
  claim if result is some(shared) { shared >= 0 }
  claim every length: Int {
    leads_up_to(context, steps, next, length) == (result is some(shared) and 0 <= length <= shared)
  }

  most = min(next, context.size)
  if most == 0 or steps[next - 1].top() != context[context.size - 1].top() { return none }
  var length = 0
  while length < most and steps[next - length - 1].keys == context[context.size - length - 1].keys {
    length += 1
  }

  length
}

spec fn comes_before(found: Match, phrase: Int, next: Int) -> Bool {
  found.phrase < phrase or (found.phrase == phrase and found.next < next)
}

// So no place is listed twice, which would double its odds.
pub spec fn is_in_order(matches: [Match]) -> Bool {
  every i in 1..matches.size {
    comes_before(matches[i - 1], matches[i].phrase, matches[i].next)
  }
}

// What the search knows when it has got as far as this phrase and step.
spec fn is_best_so_far(
  scores: [Score],
  context: [Step],
  best: [Match],
  longest: Int,
  phrase: Int,
  next: Int,
) -> Bool {
  longest >= 0
    and (longest == 0 or best.size > 0)
    and every found in best {
      is_match(scores, context, found)
        and found.length == longest
        and comes_before(found, phrase, next)
    }
    and is_in_order(best)
    and every other: Match {
      if is_match(scores, context, other) and comes_before(other, phrase, next) {
        other.length < longest or best.has(other)
      }
    }
}

// Every place that matches as much of the context as any does, in the order they were played.
pub fn longest_matches(scores: [Score], context: [Step]) -> List<Match> {
  claim every found in result { is_longest_match(scores, context, found) }
  claim every found: Match {
    if is_longest_match(scores, context, found) { result.has(found) }
  }

  claim is_in_order(result)
  claim result.is_empty() == every other: Match { not is_match(scores, context, other) }

  var best = List<Match>(), longest = 0
  for phrase in 0..scores.size {
    steps = scores[phrase].steps
    for next in 0..steps.size {
      invariant is_best_so_far(scores, context, best, longest, phrase, next)

      length = shared_length(context, steps, next) else continue
      if length > longest {
        best.clear()
        longest = length
      }

      if length == longest { best.push(Match { phrase, next, length }) }
    }
  }

  best
}

// Whether any kept phrase goes on from a step with this top note.
pub fn can_continue_from(scores: [Score], pitch: Pitch) -> Bool {
  claim result == any score in scores {
    any next in 1..score.steps.size { score.steps[next - 1].top() == pitch }
  }

  not longest_matches(scores, [Step.single(pitch)]).is_empty()
}

// The places of the notes that make up a match. `heard` are their steps, as far as the match's end.
pub fn Match.places_in(self, notes: [Note], heard: [Step]) -> List<Int> {
  last = heard[heard.size - 1]
  start = heard[heard.size - max(@length, 1)].start
  places = List.filled_by(last.end() - start, i => start + i)
  if @is_by_top_note() { places.filter(place => notes[place].pitch == last.top()) } else { places }
}

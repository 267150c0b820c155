// Proofs about the composer. None of this runs.
part of reply

// A reply depends only on the kept phrases' notes and stars, and not on their numbers.
pub proof fn composing_ignores_numbers(
  these: [Phrase],
  those: [Phrase],
  call: [Note],
  reach: Reach,
  seed: Int,
) {
  require sound_alike(these, those)
  claim if compose(these, call, reach, seed) returns one
      and compose(those, call, reach, seed) returns other {
    is_same_music(one.notes, other.notes) and one.ending == other.ending
  }

  if compose(these, call, reach, seed) returns one
      and compose(those, call, reach, seed) returns other {
    prove scores_of(these) == scores_of(those)
    prove one.choices == other.choices
  }
}

// A key has a dot exactly when playing it alone would get a reply.
pub proof fn dots_foretell_replies(phrases: [Phrase], note: Note, reach: Reach, seed: Int) {
  claim if compose(phrases, [note], reach, seed) returns reply {
    can_continue_from(scores_of(phrases), note.pitch) == (reply.notes.size > 0)
  }

  if compose(phrases, [note], reach, seed) returns reply {
    call = steps_of([note])
    prove call.size == 1 and call[0].top() == note.pitch
    if reply.choices.size > 0 {
      prove follows_on(
        scores_of(phrases),
        context_of(call, reply.choices[..0], reach),
        reply.choices[0],
      )
    }
  }
}

proof fn whole_steps_come_first(scores: [Score], context: [Step], found: Match) {
  require is_longest_match(scores, context, found)
  claim if found.is_by_top_note() { not goes_on_from(scores, context[context.size - 1]) }

  prove every phrase, score in scores {
    every next in 1..score.steps.size {
      if score.steps[next - 1].keys == context[context.size - 1].keys {
        is_match(scores, context, Match { phrase, next, length: 1 })
      }
    }
  }
}

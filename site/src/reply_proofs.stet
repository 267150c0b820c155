// The proof that a reply depends only on the kept phrases' notes and stars. A phrase's number can
// show that an earlier one was erased, so it mustn't sway the reply. None of this runs.
part of reply

pub proof fn composing_ignores_numbers(
  these: [Phrase],
  those: [Phrase],
  call: [Pitch],
  reach: Reach,
  seed: Int,
) {
  require sound_alike(these, those)
  claim if compose(these, call, reach, seed) returns one
      and compose(those, call, reach, seed) returns other {
    is_same_music(one.notes, other.notes) and one.ending == other.ending
  }

  if compose(these, call, reach, seed) returns _ and compose(those, call, reach, seed) returns _ {
    count = min(
      compose.given(these, call, reach, seed).passes(),
      compose.given(those, call, reach, seed).passes(),
    )
    runs_agree(these, those, call, reach, seed, count)
    notes = compose.given(these, call, reach, seed).after(count).notes
    others = compose.given(those, call, reach, seed).after(count).notes
    rng = compose.given(these, call, reach, seed).after(count).rng
    next_notes_agree(these, those, call, reach, notes, others, rng)
    unfold compose
  }
}

// After the same number of notes, the two replies agree, and so do their random numbers.
proof fn runs_agree(
  these: [Phrase],
  those: [Phrase],
  call: [Pitch],
  reach: Reach,
  seed: Int,
  count: Int,
) {
  require sound_alike(these, those), count >= 0
  require compose.given(these, call, reach, seed).reaches(count)
  require compose.given(those, call, reach, seed).reaches(count)
  claim is_same_music(
    compose.given(these, call, reach, seed).after(count).notes,
    compose.given(those, call, reach, seed).after(count).notes,
  )
  claim identical(
    compose.given(these, call, reach, seed).after(count).rng,
    compose.given(those, call, reach, seed).after(count).rng,
  )

  if count > 0 {
    runs_agree(these, those, call, reach, seed, count - 1)
    notes = compose.given(these, call, reach, seed).after(count - 1).notes
    others = compose.given(those, call, reach, seed).after(count - 1).notes
    rng = compose.given(these, call, reach, seed).after(count - 1).rng
    next_notes_agree(these, those, call, reach, notes, others, rng)
  }
}

proof fn next_notes_agree(
  these: [Phrase],
  those: [Phrase],
  call: [Pitch],
  reach: Reach,
  notes: [Borrowed],
  others: [Borrowed],
  rng: random.Rng,
) {
  require sound_alike(these, those), is_same_music(notes, others)

  spec context = context_after(call, notes, reach)
  claim context == context_after(call, others, reach)
  claim if drawing(these, context, notes.last()?.found, rng) is some(one)
      and drawing(those, context, others.last()?.found, rng) is some(other) {
    one.borrowed?.found == other.borrowed?.found and identical(one.rng, other.rng)
  }

  prove notes.map(it => it.note.pitch) == others.map(it => it.note.pitch)
  matching_ignores_numbers(these, those, context)
  unfold borrow
}

data Draw { borrowed: Borrowed?, rng: random.Rng }

// A claim can't call `borrow`, which edits its argument. To a proof, this is none if that panics.
fn drawing(phrases: [Phrase], context: [Pitch], previous: Match?, before: random.Rng) -> Draw? {
  var rng = before
  borrowed = borrow(phrases, context, previous, edit rng)
  Draw { borrowed, rng }
}

// The proof that a reply depends only on the kept phrases' notes and stars. A phrase's number can
// show that an earlier one was erased, so it mustn't sway the reply. None of this runs.
part of reply

pub proof fn composing_ignores_numbers(
  these: [Phrase],
  those: [Phrase],
  call: [Note],
  reach: Reach,
  seed: Int,
) {
  require sound_alike(these, those)
  claim if compose(these, call, reach, seed) returns one
      and compose(those, call, reach, seed) returns other {
    is_same_music(one.notes, other.notes) and one.ending == other.ending
  }

  unfold compose
}

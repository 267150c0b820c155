// The proof that an erased phrase leaves no influence on later replies. It follows two mirrors, of
// which only one ever hears the phrase. The page runs none of this.
import ./memory { Memory, only_one_goes }
import ./notes { Note, sound_alike }
import ./reply { Reach, compose, composing_ignores_numbers, is_same_music }

// What she does at both mirrors. `place` counts from the oldest of the phrases that both have, and
// `favor_extra` is for the phrase that only one has.
type Step =
  | keep(notes: List<Note>)
  | favor(place: Size, is_favored: Bool)
  | erase(place: Size)
  | favor_extra(is_favored: Bool)

// Both start from the same memory. She plays `notes` to just one of them. Then she takes some
// steps, erases that phrase, and takes some more.
pub data History { before: Memory, notes: List<Note>, meanwhile: List<Step>, afterward: List<Step> }

pub data Mirrors { forgetful: Memory, innocent: Memory }

// Whatever she then plays, the two give the same reply, note for note.
pub proof fn erased_phrase_has_no_influence(
  history: History,
  call: [Note],
  reach: Reach,
  seed: Int,
) {
  claim if live_through(history) returns mirrors
      and compose(mirrors.forgetful.phrases, call, reach, seed) returns one
      and compose(mirrors.innocent.phrases, call, reach, seed) returns other {
    is_same_music(one.notes, other.notes) and one.ending == other.ending
  }

  if live_through(history) returns mirrors {
    composing_ignores_numbers(
      mirrors.forgetful.phrases, mirrors.innocent.phrases, call, reach, seed,
    )
  }
}

pub fn live_through(history: History) -> Mirrors {
  claim sound_alike(result.forgetful.phrases, result.innocent.phrases)

  var mirrors = Mirrors { forgetful: history.before, innocent: history.before }
  _ = mirrors.forgetful.keep(history.notes)
  var extra = history.before.phrases.size
  for step in history.meanwhile {
    invariant mirrors.differ_only_at(extra)
      and mirrors.forgetful.phrases[extra].notes == history.notes

    match step {
      :favor_extra(is_favored) => take_step(edit mirrors.forgetful, :favor(extra, is_favored))
      else => extra = mirrors.step_around(extra, step)
    }
  }

  take_step(edit mirrors.forgetful, :erase(extra))
  for step in history.afterward {
    // From here on, only the phrases' numbers can tell the two apart.
    invariant sound_alike(mirrors.forgetful.phrases, mirrors.innocent.phrases)

    mirrors.step_together(step)
  }

  mirrors
}

// The forgetful mirror has one more phrase, at this place.
spec fn Mirrors.differ_only_at(self, extra: Int) -> Bool {
  0 <= extra < @forgetful.phrases.size
    and sound_alike(
      @forgetful.phrases[..extra] + @forgetful.phrases[extra + 1..],
      @innocent.phrases,
    )
}

// Takes a step that spares the extra phrase, and returns the place where that is now.
fn Mirrors.step_around(edit self, extra: Size, step: Step) -> Size {
  proved require @differ_only_at(extra)
  claim @differ_only_at(result)
  claim @forgetful.phrases[result].notes == old @forgetful.phrases[extra].notes

  take_step(edit @innocent, step)
  take_step(edit @forgetful, match step {
    :favor(place, is_favored) if extra <= place < @forgetful.phrases.size =>
      :favor(place + 1, is_favored)
    :erase(place) if extra <= place < @forgetful.phrases.size => :erase(place + 1)
    else => step
  })

  if step is :erase(place) and place < extra { extra - 1 } else { extra }
}

fn Mirrors.step_together(edit self, step: Step) {
  proved require sound_alike(@forgetful.phrases, @innocent.phrases)
  claim sound_alike(@forgetful.phrases, @innocent.phrases)

  take_step(edit @innocent, step)
  take_step(edit @forgetful, step)
}

fn take_step(edit memory: Memory, step: Step) {
  match step {
    :keep(notes) => _ = memory.keep(notes)
    :favor(place, is_favored) if place < memory.phrases.size =>
      memory.set_favored(memory.phrases[place].number, is_favored)
    :erase(place) if place < memory.phrases.size => {
      proof only_one_goes(memory, place)
      memory.erase(memory.phrases[place].number)
    }
    else => {}
  }
}

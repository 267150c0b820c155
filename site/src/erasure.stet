// The proof that an erased phrase leaves no influence on later replies. It follows two mirrors, of
// which only one ever hears the phrase. The page runs none of this.
import ./memory { Memory, only_one_goes }
import ./notes { Note, sound_alike }
import ./reply { Reach, compose, composing_ignores_numbers, is_same_music }

// What she does at both mirrors. `place` counts from the oldest of the phrases that both have, and
// `favor_extra` is for the phrase that only one has.
type Move =
  | keep(notes: List<Note>)
  | favor(place: Size, is_favored: Bool)
  | erase(place: Size)
  | favor_extra(is_favored: Bool)

// Both start from the same memory. She plays `notes` to just one of them. Then she makes some
// moves, erases that phrase, and makes some more.
pub data Story { before: Memory, notes: List<Note>, meanwhile: List<Move>, afterward: List<Move> }

pub data Mirrors { forgetful: Memory, innocent: Memory }

// Whatever she then plays, the two give the same reply, note for note.
pub proof fn erased_phrase_has_no_influence(story: Story, call: [Note], reach: Reach, seed: Int) {
  claim if live_through(story) returns mirrors
      and compose(mirrors.forgetful.phrases, call, reach, seed) returns one
      and compose(mirrors.innocent.phrases, call, reach, seed) returns other {
    is_same_music(one.notes, other.notes) and one.ending == other.ending
  }

  if live_through(story) returns mirrors {
    composing_ignores_numbers(
      mirrors.forgetful.phrases, mirrors.innocent.phrases, call, reach, seed,
    )
  }
}

pub fn live_through(story: Story) -> Mirrors {
  claim sound_alike(result.forgetful.phrases, result.innocent.phrases)

  var mirrors = Mirrors { forgetful: story.before, innocent: story.before }
  _ = mirrors.forgetful.keep(story.notes)
  var extra = story.before.phrases.size
  for move in story.meanwhile {
    invariant mirrors.differ_only_at(extra)
      and mirrors.forgetful.phrases[extra].notes == story.notes

    match move {
      :favor_extra(is_favored) => make_move(edit mirrors.forgetful, :favor(extra, is_favored))
      else => extra = mirrors.move_around(extra, move)
    }
  }

  make_move(edit mirrors.forgetful, :erase(extra))
  for move in story.afterward {
    // From here on, only the phrases' numbers can tell the two apart.
    invariant sound_alike(mirrors.forgetful.phrases, mirrors.innocent.phrases)

    mirrors.move_together(move)
  }

  mirrors
}

// The forgetful mirror has one more phrase, at this place.
spec fn Mirrors.differ_only_at(self, extra: Int) -> Bool {
  0 <= extra < @forgetful.phrases.size
    and sound_alike(
      @forgetful.phrases[..extra] + @forgetful.phrases[extra + 1..],
      @innocent.phrases,
    )
}

// Makes a move that spares the extra phrase, and returns the place where that is now.
fn Mirrors.move_around(edit self, extra: Size, move: Move) -> Size {
  proved require @differ_only_at(extra)
  claim @differ_only_at(result)
  claim @forgetful.phrases[result].notes == old @forgetful.phrases[extra].notes

  make_move(edit @innocent, move)
  make_move(edit @forgetful, match move {
    :favor(place, is_favored) if extra <= place < @forgetful.phrases.size =>
      :favor(place + 1, is_favored)
    :erase(place) if extra <= place < @forgetful.phrases.size => :erase(place + 1)
    else => move
  })

  if move is :erase(place) and place < extra { extra - 1 } else { extra }
}

fn Mirrors.move_together(edit self, move: Move) {
  proved require sound_alike(@forgetful.phrases, @innocent.phrases)
  claim sound_alike(@forgetful.phrases, @innocent.phrases)

  make_move(edit @innocent, move)
  make_move(edit @forgetful, move)
}

fn make_move(edit memory: Memory, move: Move) {
  match move {
    :keep(notes) => _ = memory.keep(notes)
    :favor(place, is_favored) if place < memory.phrases.size =>
      memory.set_favored(memory.phrases[place].number, is_favored)
    :erase(place) if place < memory.phrases.size => {
      proof only_one_goes(memory, place)
      memory.erase(memory.phrases[place].number)
    }
    else => {}
  }
}

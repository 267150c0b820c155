// The phrases that the player has kept. This is all that the mirror knows: it has no tables of
// counts and no counter, in which an erased phrase could linger.
import json { Json }
import ./notes { Note, Phrase, sound_alike }

pub type Memory { pub readonly phrases: List<Phrase> }
  // The oldest comes first, and no two have the same number.
  // allow(slow-guard): even a thousand phrases take only a moment, when they are read from storage.
  claim every later in 0..@phrases.size {
    every earlier in 0..later { @phrases[earlier].number < @phrases[later].number }
  }

pub Memory is Json

pub fn Memory.new() -> Memory { Memory { phrases: [] } }

// Keeps these notes as the newest phrase, and returns its number.
pub fn Memory.keep(edit self, notes: [Note]) -> Int {
  claim sound_alike(@phrases, old @phrases + [Phrase { number: result, notes }])
  claim @phrases[@phrases.size - 1].number == result
  claim if not old @is_out_of_numbers() {
    @phrases == old @phrases + [Phrase { number: result, notes }]
  }

  claim never panics

  number = @free_number()
  @phrases.push(Phrase { number, notes })
  number
}

pub fn Memory.erase(edit self, number: Int) {
  claim @phrases == (old @phrases).filter(phrase => phrase.number != number)
  claim every phrase in @phrases { phrase.number != number }

  @phrases.retain(phrase => phrase.number != number)
}

// Undoes an erasure. If a newer phrase has taken its number, it comes back as the newest.
pub fn Memory.restore(edit self, phrase: Phrase) {
  spec is_taken = old @phrases.any(kept => kept.number == phrase.number)
  claim @phrases.size == old @phrases.size + 1
  claim never panics

  // It's put in among the others, which keep their order. They're unchanged, unless it needs a new
  // number and there's none left.
  claim any place in 0..@phrases.size {
    others = @phrases[..place] + @phrases[place + 1..]
    sound_alike(others, old @phrases)
      and (others == old @phrases or (is_taken and old @is_out_of_numbers()))
      and @phrases[place].notes == phrase.notes
      and @phrases[place].is_favored == phrase.is_favored
      and if is_taken {
        place == old @phrases.size
      } else {
        @phrases[place].number == phrase.number
      }
  }

  if @phrases.any(kept => kept.number == phrase.number) {
    number = @free_number()
    @phrases.push(Phrase { ..phrase, number })
  } else {
    place = @phrases.find_where(kept => kept.number > phrase.number) else @phrases.size
    @phrases.insert(place, phrase)
  }
}

pub fn Memory.set_favored(edit self, number: Int, is_favored: Bool) {
  claim @phrases.size == old @phrases.size
  claim every i, before in old @phrases {
    @phrases[i] == if before.number == number { Phrase { ..before, is_favored } } else { before }
  }

  place = @phrases.find_where(phrase => phrase.number == number) else return
  @phrases[place].is_favored = is_favored
}

pub fn Memory.is_out_of_numbers(self) -> Bool { @phrases.last()?.number == Int.max_value() }

// The number that a kept phrase gets from a renumbering, which is its place, counting from 1.
pub fn Memory.renumbered(self, number: Int) -> Int {
  claim every place, phrase in @phrases {
    if phrase.number == number { result == place + 1 }
  }

  @phrases.partition_point(it => it.number <= number)
}

// A number above all the others. If there's none, the phrases are numbered afresh from 1.
fn Memory.free_number(edit self) -> Int {
  if @is_out_of_numbers() {
    @phrases = @phrases.map(it => Phrase { ..it, number: @renumbered(it.number) })
  }

  (@phrases.last()?.number else 0) + 1
}

spec fn after_keeping_and_erasing(before: Memory, notes: [Note]) -> Memory {
  var memory = before
  number = memory.keep(notes)
  memory.erase(number)
  memory
}

// A phrase that's kept and then erased leaves the memory just as if it had never been played,
// except that keeping it may have renumbered the others.
pub proof fn erasing_leaves_no_trace(before: Memory, notes: [Note]) {
  claim sound_alike(after_keeping_and_erasing(before, notes).phrases, before.phrases)
  claim if not before.is_out_of_numbers() { after_keeping_and_erasing(before, notes) == before }
}

spec fn after_erasing_and_restoring(before: Memory, phrase: Phrase) -> Memory {
  var memory = before
  memory.erase(phrase.number)
  memory.restore(phrase)
  memory
}

// No two phrases have the same number, so an erasure takes out just one.
pub proof fn only_one_goes(memory: Memory, place: Int) {
  require 0 <= place < memory.phrases.size
  claim memory.phrases.filter(phrase => phrase.number != memory.phrases[place].number)
    == memory.phrases[..place] + memory.phrases[place + 1..]
}

// Undo, straight after an erasure, leaves the memory just as it was.
pub proof fn restoring_undoes_erasing(before: Memory, place: Int) {
  require 0 <= place < before.phrases.size
  claim after_erasing_and_restoring(before, before.phrases[place]) == before

  only_one_goes(before, place)
}

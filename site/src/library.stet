// The kept phrases, as they're saved in this browser.
import storage
import ./memory { Memory }
import ./mirror
import ./notes { Note, Phrase }

// Another tab may have erased a phrase that this one is in the middle of borrowing.
live saved = storage.slot("phrases", Memory(), on.outside_change: mirror.forget())

pub live phrases = @saved.value.phrases

pub fn keep(notes: List<Note>) -> Int { @saved.change(it => it.keep(notes)) }

pub fn set_favored(number: Int, is_favored: Bool) {
  @saved.change(it => it.set_favored(number, is_favored))
}

pub fn erase(number: Int) {
  mirror.forget()
  @saved.change(it => it.erase(number))
}

pub fn erase_all() {
  mirror.forget()
  @saved.set(Memory())
}

pub fn restore(phrase: Phrase) { @saved.change(it => it.restore(phrase)) }

// A tab that's frozen, or that she has left by a link, doesn't hear of another tab's erasures.
task catch_up_on_return {
  loop {
    await Window.wait_for(["visibilitychange"])
    @saved.read_again()
  }
}

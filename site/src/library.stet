// The kept phrases, as they're saved in this browser.
import json
import storage
import widgets/toasts
import ./memory { Memory }
import ./mirror
import ./notes { Note, Phrase }
import ./session

// In any other area, a crash could lose her latest phrases and bring back those that she erased.
live saved = storage.slot("phrases", Memory(), area: :unsent, on.outside_change: drop_copies())

pub live phrases = @saved.value.phrases

pub fn keep(notes: List<Note>) -> Int { @saved.change(it => it.keep(notes)) }

pub fn set_favored(number: Int, is_favored: Bool) {
  @saved.change(it => it.set_favored(number, is_favored))
}

pub fn erase(phrase: Phrase) {
  mirror.forget()
  @saved.change(it => it.erase(phrase.number))
  offer_undo(phrase)
}

action offer_undo(phrase: Phrase) {
  overlap if running

  if await toasts.show_with_button("Phrase {phrase.number} is erased.", "Undo", duration: 6s) {
    @saved.change(it => it.restore(phrase))
  }
}

pub fn erase_all() {
  claim mirror.forget called and session.drop_phrase called

  drop_copies()
  session.drop_phrase()
  @saved.set(Memory())

  // A slot sets aside text that it couldn't read, or read only in part. The first version of the
  // page may have left some too.
  for key in ["phrases.unread", "phrases.replaced"] { _ = Storage.set(:unsent, key, none) }
  for key in Storage.keys(:local) {
    if key.starts_with("phrases") { _ = Storage.set(:local, key, none) }
  }
}

// A reply and an Undo each hold notes of their own. Those mustn't outlast "Erase all", or a change
// in another tab, which may have been one.
fn drop_copies() {
  mirror.forget()
  offer_undo.stop()
}

// A tab that's frozen, or that she has left by a link, doesn't hear of another tab's erasures.
task catch_up_on_return {
  loop {
    await Window.wait_for(["visibilitychange"])
    @saved.read_again()
  }
}

// The first version of the page kept the phrases in `:local`. They stay there until they're safe.
task move_from_first_version {
  text = Storage.get(:local, "phrases") else return
  if @saved.found is not none { return }
  @saved.set(json.try_decode<Memory>(text) else return)
  if not @saved.has_failed { _ = Storage.set(:local, "phrases", none) }
}

// The kept phrases, as they're saved in this browser.
import json
import page { StorageArea }
import storage
import widgets/toasts
import ./memory { Memory }
import ./notes { Note, Phrase }
import ./playback
import ./repeats
import ./session

// In any other area, a crash could lose her latest phrases and bring back those that she erased.
live saved = storage.slot("phrases", Memory(), area: :unsent, on.outside_change: drop_copies())

pub live phrases = @saved.value.phrases

// With no phrases, there may still be text that couldn't be read.
pub live can_erase_all = not @phrases.is_empty() or @has_stored_text

var has_stored_text = false
live other_tabs = storage.watch("phrases", on.outside_change: look_for_text())

pub fn keep(notes: List<Note>) -> Int {
  prepare_for_new_number()
  @saved.change(it => it.keep(notes))
}

fn prepare_for_new_number() {
  if @saved.value.is_out_of_numbers() {
    playback.clear()
    repeats.renumber(@saved.value)
  }
}

pub fn set_favored(number: Int, is_favored: Bool) {
  @saved.change(it => it.set_favored(number, is_favored))
}

pub fn erase(phrase: Phrase) {
  claim repeats.drop_erased called

  playback.clear()
  @saved.change(it => it.erase(phrase.number))
  repeats.drop_erased()
  offer_undo(phrase)
}

action offer_undo(phrase: Phrase) {
  overlap if running

  if await toasts.show_with_button("Phrase {phrase.number} is erased.", "Undo", duration: 6s) {
    is_taken = @phrases.any(it => it.number == phrase.number)
    if is_taken { prepare_for_new_number() }
    @saved.change(it => it.restore(phrase))
  }
}

pub fn erase_all() {
  claim playback.clear called and repeats.drop_erased called and session.drop_phrase called

  session.drop_phrase()

  // These go first, since the slot won't replace unreadable text that it has no room to set aside.
  for (area, key) in stored_keys() { _ = Storage.set(area, key, none) }
  @saved.set(Memory())
  drop_copies()
  look_for_text()
}

// Beside its own key, a slot sets aside text that it couldn't read, or read only in part. The first
// version of the page may have left some too.
fn stored_keys() -> List<(StorageArea, Text)> {
  [StorageArea.unsent, :local].flat_map(area => {
    Storage.keys(area).filter(key => key.starts_with("phrases")).map(key => (area, key))
  })
}

fn look_for_text() {
  empty = json.encode(Memory())
  @has_stored_text = stored_keys().any(((area, key)) => Storage.get(area, key) != empty)
}

task look_for_text_when_empty {
  run while @phrases.is_empty()

  look_for_text()
}

task report_unreadable {
  run while @saved.is_unreadable

  say_unreadable()
}

fn say_unreadable() {
  message = "Your saved phrases couldn't be read, so the mirror is starting afresh."
  toasts.show(message, kind: :warning, duration: 0s)
}

// A reply and an Undo each hold notes of their own. Those mustn't outlast "Erase all", or a change
// in another tab, which may have been one. A remembered reply stays if its phrases have.
fn drop_copies() {
  playback.clear()
  repeats.drop_erased()
  offer_undo.stop()
}

// A tab that's frozen, or that she has left by a link, doesn't hear of another tab's erasures.
task catch_up_on_return {
  loop {
    await Window.wait_for(["visibilitychange"])
    @saved.read_again()
    look_for_text()
  }
}

// The first version of the page kept the phrases in `:local`. They stay there until they're safe.
task move_from_first_version {
  text = Storage.get(:local, "phrases") else return
  if @saved.found is not none { return }
  memory = json.try_decode<Memory>(text) else {
    if not @saved.is_unreadable { say_unreadable() }
    return
  }

  @saved.set(memory)
  if not @saved.has_failed { _ = Storage.set(:local, "phrases", none) }
}

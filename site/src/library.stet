// Keeps, stars and erases the phrases that are saved in this browser.
import json
import page { StorageArea }
import storage
import widgets/toasts
import ./memory { Memory }
import ./notes { Note, Phrase }
import ./playback
import ./repeats
import ./session
import ./undo

part library/other_tabs, library/leftovers, library/first_version

const storage_key = "phrases"

// In any other area, a crash could lose her latest phrases and bring back those that she erased.
live saved = storage.slot(storage_key, Memory(), area: :unsent, on.outside_change: drop_copies())

pub live phrases = @saved.value.phrases

// With no phrases, there may still be text that couldn't be read.
pub live can_erase_all = not @phrases.is_empty() or @has_leftovers

pub fn keep(notes: List<Note>) -> Int {
  prepare_for_new_number()
  @saved.change(it => it.keep(notes))
}

pub fn set_favored(number: Int, is_favored: Bool) {
  @saved.change(it => it.set_favored(number, is_favored))
}

pub fn erase(phrase: Phrase) {
  claim repeats.drop_erased called

  playback.clear()
  @saved.change(it => it.erase(phrase.number))
  repeats.drop_erased()
  undo.offer(phrase)
}

pub fn restore(phrase: Phrase) {
  is_taken = @phrases.any(it => it.number == phrase.number)
  if is_taken { prepare_for_new_number() }
  @saved.change(it => it.restore(phrase))
}

pub fn erase_all() {
  claim playback.clear called and repeats.drop_erased called and session.drop_phrase called

  session.drop_phrase()

  // This goes first, since the slot won't replace unreadable text that it has no room to set aside.
  remove_all_text()
  @saved.set(Memory())
  drop_copies()
}

// Replies know their phrases by number, and a new number may renumber them all.
fn prepare_for_new_number() {
  if not @saved.value.is_out_of_numbers() { return }
  playback.clear()
  repeats.renumber(@saved.value)
}

// A reply and an Undo each hold notes of their own. Those mustn't outlast "Erase all", or a change
// in another tab, which may have been one. A remembered reply stays if its phrases have.
fn drop_copies() {
  playback.clear()
  repeats.drop_erased()
  undo.withdraw_all()
}

// Offers to bring back a phrase that she has just erased. Each erasure has its own offer.
import widgets/toasts
import ./library
import ./notes { Phrase }

pub action offer(phrase: Phrase) {
  overlap if running

  if await toasts.show_with_button("Phrase {phrase.number} is erased.", "Undo", duration: 6s) {
    library.restore(phrase)
  }
}

pub fn withdraw_all() { offer.stop() }

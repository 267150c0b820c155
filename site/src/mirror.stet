// Answers a call. It has the reply composed from the page's phrases, and then performed.
import ./exchange { Exchange }
import ./library
import ./notes { Note, Phrase }
import ./playback { Performance }
import ./reply
import ./settings

// The gap between a replayed phrase and the reply to it, in milliseconds.
const breath = 500

// Answers a call that the player finished `pause` milliseconds ago.
pub fn answer(call: [Note], number: Int?, pause: Int) {
  playback.stop()
  exchange = prepare(call, number, pause)
  playback.perform(Performance { exchange }, exchange.answer_start)
}

// Plays a kept phrase again, and then answers it.
pub fn replay(phrase: Phrase) {
  playback.stop()
  playback.perform(Performance { exchange: prepare(phrase.notes, phrase.number, breath) }, 0)
}

fn prepare(call: [Note], number: Int?, pause: Int) -> Exchange {
  // The composer gets every kept phrase with its star, all of the call, and her setting. Its seed
  // is drawn afresh, so that no trace of an erased phrase can get in that way.
  claim any Random.below(_) returned seed {
    result.reply == reply.compose(library.phrases, call, settings.reach, seed)
  }

  composed = reply.compose(library.phrases, call, settings.reach, Random.below(1_000_000_000))
  Exchange(call, number, composed, pause)
}

// Remembers the latest replies, and plays them for Again.
import ./exchange { Exchange }
import ./history { History }
import ./library
import ./memory { Memory }
import ./playback { Performance }

var remembered = History()

pub live has_any = not @remembered.replies.is_empty()

pub fn remember(exchange: Exchange) { @remembered.add(exchange, library.phrases) }

// Plays the last reply without its call, or during a repeat, the one before that.
pub fn play_next() {
  // It teaches the mirror nothing.
  claim never uses Storage
  claim never uses Random

  ago = @remembered.next_ago(playback.repeating)
  exchange = @remembered.recall(ago) else return
  playback.stop()
  playback.perform(Performance { exchange, ago }, exchange.answer_start)
}

pub fn drop_erased() { @remembered.drop_erased(library.phrases) }

// A reply knows its phrases by their numbers, so this has to come just before those change.
pub fn renumber(memory: Memory) { @remembered.renumber(memory) }

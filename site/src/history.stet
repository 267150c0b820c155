// The replies that she can hear again. The composer never sees these.
import ./exchange { Exchange }
import ./memory { Memory }
import ./notes { Note, Phrase }

const most_remembered = 5

// `phrases` are its call and its sources, as they were. Their numbers alone wouldn't tell whether
// they're still kept, since a new phrase can take the number of an erased one.
pub data Remembered { exchange: Exchange, phrases: List<Phrase> }

// The newest comes first.
pub type History { pub readonly replies: List<Remembered> }

pub fn History.new() -> History { History { replies: [] } }

pub fn History.add(edit self, exchange: Exchange, kept: [Phrase]) {
  if exchange.answer.is_empty() { return }
  numbers = exchange.phrase_numbers()
  @replies.insert(0, Remembered { exchange, phrases: kept.filter(it => numbers.has(it.number)) })
  @replies.truncate(most_remembered)
}

// Drops each reply that borrowed from, or answered, a phrase that's no longer kept.
pub fn History.drop_erased(edit self, kept: [Phrase]) { @replies.retain(it => it.is_intact(kept)) }

fn Remembered.is_intact(self, kept: [Phrase]) -> Bool {
  @exchange.phrase_numbers().all(number => {
    kept.any(now => now.number == number and @had(number, now.notes))
  })
}

fn Remembered.had(self, number: Int, notes: [Note]) -> Bool {
  @phrases.any(it => it.number == number and it.notes == notes)
}

// Gives the phrases of each reply the numbers that they're about to have in the memory.
pub fn History.renumber(edit self, memory: Memory) {
  @replies = @replies.map(it => Remembered {
    exchange: it.exchange.renumbered(number => memory.renumbered(number)),
    phrases: it.phrases.map(phrase => Phrase { ..phrase, number: memory.renumbered(phrase.number) }),
  })
}

// Which reply Again plays, given the one that's being repeated, if any. The last reply is 1 ago.
pub fn History.next_ago(self, repeating: Int?) -> Int {
  if repeating is some(ago) and ago < @replies.size { ago + 1 } else { 1 }
}

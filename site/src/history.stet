// The replies that she can hear again. The composer never sees these.
import ./exchange { Exchange }
import ./memory { Memory }
import ./notes { Note, Phrase }

const most_remembered = 5

// `phrases` are its call and its sources, as they were. Their numbers alone wouldn't tell whether
// they're still kept, since a new phrase can take the number of an erased one.
pub data Remembered { exchange: Exchange, phrases: List<Phrase> }

// The newest comes first.
pub type History { pub readonly replies: List<Remembered> }
  claim @replies.size <= 5

pub fn History.new() -> History { History { replies: [] } }

pub fn History.add(edit self, exchange: Exchange, kept: [Phrase]) {
  claim if exchange.answer.is_empty() {
    identical(self, old self)
  } else {
    @replies.size == min(old @replies.size + 1, 5)
      and @replies[0].exchange == exchange
      and @replies[1..] == (old @replies)[..@replies.size - 1]
  }

  // It's remembered along with each kept phrase that it names.
  claim every phrase in kept {
    if not exchange.answer.is_empty() and names(exchange, phrase.number) {
      @replies[0].phrases.has(phrase)
    }
  }

  if exchange.answer.is_empty() { return }
  @replies.insert(0, Remembered { exchange, phrases: phrases_in(exchange, kept) })
  @replies.truncate(most_remembered)
}

fn phrases_in(exchange: Exchange, kept: [Phrase]) -> List<Phrase> {
  claim result == kept.filter(it => names(exchange, it.number))

  numbers = exchange.phrase_numbers()
  kept.filter(it => numbers.has(it.number))
}

// Drops each reply that borrowed from, or answered, a phrase that's no longer kept.
pub fn History.drop_erased(edit self, kept: [Phrase]) {
  claim @replies == (old @replies).filter(it => is_still_kept(it, kept))

  // Nothing that she can hear again comes from a phrase that has gone.
  claim every it in @replies {
    every borrowed in it.exchange.reply.notes { kept.any(now => now.number == borrowed.source) }
  }

  @replies.retain(it => it.is_intact(kept))
}

spec fn names(exchange: Exchange, number: Int) -> Bool {
  exchange.call_number == number or exchange.reply.notes.any(it => it.source == number)
}

// Each phrase that the reply names is kept, with the notes that it had. Stars don't matter.
spec fn is_still_kept(remembered: Remembered, kept: [Phrase]) -> Bool {
  exchange = remembered.exchange
  (if exchange.call_number is some(number) { is_unchanged(number, remembered.phrases, kept) })
    and every it in exchange.reply.notes { is_unchanged(it.source, remembered.phrases, kept) }
}

spec fn is_unchanged(number: Int, before: [Phrase], kept: [Phrase]) -> Bool {
  any now in kept {
    now.number == number
      and any then in before { then.number == number and then.notes == now.notes }
  }
}

fn Remembered.is_intact(self, kept: [Phrase]) -> Bool {
  claim result == is_still_kept(self, kept)

  named = phrases_in(@exchange, kept)
  prove every phrase in named { kept.has(phrase) }
  @exchange.phrase_numbers().all(number => {
    named.any(now => now.number == number and @had(number, now.notes))
  })
}

fn Remembered.had(self, number: Int, notes: [Note]) -> Bool {
  @phrases.any(it => it.number == number and it.notes == notes)
}

// Gives the phrases of each reply the numbers that they're about to have in the memory.
pub fn History.renumber(edit self, memory: Memory) {
  claim @replies.map(it => it.exchange.answer) == (old @replies).map(it => it.exchange.answer)

  @replies = @replies.map(it => Remembered {
    exchange: it.exchange.renumbered(number => memory.renumbered(number)),
    phrases: it.phrases.map(phrase => Phrase {
      ..phrase,
      number: memory.renumbered(phrase.number),
    }),
  })
}

pub fn History.recall(self, ago: Int) -> Exchange? {
  claim (result is none) == (ago < 1 or ago > @replies.size)
  claim if result is some(exchange) { exchange == @replies[ago - 1].exchange }

  @replies.get(ago - 1)?.exchange
}

// Which reply Again plays, given the one that's being repeated, if any. The last reply is 1 ago.
pub fn History.next_ago(self, repeating: Int?) -> Int {
  claim match repeating {
    some(ago) => if 1 <= ago <= @replies.size { result == ago % @replies.size + 1 }
    none => result == 1
  }

  if repeating is some(ago) and ago < @replies.size { ago + 1 } else { 1 }
}

import ./reply { compose }
import ./tunes { phrases_of, spelled, tune }

fn answer(edit history: History, kept: [Phrase], call: Str, number: Int? = none) {
  history.add(Exchange(tune(call), number, compose(kept, tune(call), :three, 1), 1200), kept)
}

fn remembered(history: History) -> Text {
  history.replies.map(it => spelled(it.exchange.reply.notes.map(lent => lent.note))).join(" ")
}

test "the last five replies are remembered, and a call that gets none pushes nothing out" {
  var history = History()
  for call in "C D E F G A B".words() { answer(edit history, phrases_of(["CDEFGAB"]), call) }
  expect remembered(history) == "B AB GAB FGAB EFGAB"
}

test "it goes one further back from a repeat, and round from the oldest" {
  var history = History()
  for call in ["C", "D", "E"] { answer(edit history, phrases_of(["CDEF"]), call) }
  expect [none, some(1), some(2), some(3)].map(ago => history.next_ago(ago)) == [1, 2, 3, 1]
}

// The older reply borrows from phrases 1 and 2. The newer answers phrase 4, and borrows from 3.
fn two_replies() -> (History, List<Phrase>) {
  kept = phrases_of(["CD", "DE", "GA", "FG", "cd"])
  var history = History()
  answer(edit history, kept, "C")
  answer(edit history, kept, "FG", number: 4)
  (history, kept)
}

test "a reply goes with any of its sources or its call, even if the number is used again" {
  (number, left) = each((1, "A"), (2, "A"), (3, "DE"), (4, "DE"), (5, "A DE"))
  var (history, kept) = two_replies()
  if each(true, false) { kept.remove(number - 1) } else { kept[number - 1].notes += tune("B") }
  history.drop_erased(kept)
  expect remembered(history) == left
}

test "a star or a new phrase drops nothing" {
  var (history, kept) = two_replies()
  for edit phrase in kept { phrase.is_favored = true }
  kept.push(Phrase { number: 6, notes: tune("CF") })
  history.drop_erased(kept)
  expect remembered(history) == "A DE"
}

import ./matching { Match }

fn borrowed(source: Int, next: Int, gap: Int) -> Borrowed {
  found = Match { phrase: source - 1, next, length: 1 }
  Borrowed { note: Note { pitch: 60, gap, hold: 900 }, source, place: next, found }
}

fn exchange_of(notes: List<Borrowed>) -> Exchange {
  Exchange(
    [Note { pitch: 62, gap: 0, hold: 300 }],
    9,
    Reply { choices: [], notes, ending: :rested },
    700,
  )
}

test "a long note is let go at a splice, but not within a passage" {
  exchange =
    exchange_of([borrowed(1, 1, 555), borrowed(1, 2, 200), borrowed(2, 3, 200), borrowed(1, 1, 10)])
  expect exchange.answer.map(cue => (cue.start, cue.end))
    == [(1000, 1400), (1200, 1400), (1400, 1410), (1410, 2310)]
  expect exchange.end == 2310
}

test "a splice lets go of every note, however soon it comes" {
  gap = each(0, 50, 60, 61)
  exchange = exchange_of([borrowed(1, 1, 0), borrowed(1, 2, 300), borrowed(2, 1, gap)])
  expect exchange.answer.map(cue => cue.end - gap) == [1300, 1300, 2200]
}

test "a jump within one phrase is a splice too" {
  expect passage_starts([
    borrowed(1, 1, 0), borrowed(1, 2, 0), borrowed(1, 1, 0), borrowed(2, 2, 0),
  ]) == [0, 2, 3]
}

test "the shelf needs the call most, and then the source that was heard last" {
  exchange = exchange_of([borrowed(1, 1, 100), borrowed(2, 1, 100), borrowed(3, 1, 100)])
  expect exchange.numbers_by_need(2) == [9, 2, 1, 1, 2, 3]
}

test "an exchange names its call and each of its sources once" {
  exchange = exchange_of([borrowed(2, 1, 100), borrowed(1, 1, 100), borrowed(2, 1, 100)])
  expect exchange.phrase_numbers().keys().sorted() == [1, 2, 9]
}

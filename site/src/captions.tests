import ./reply { compose }
import ./tunes { ladder, phrases_of, tune }

fn exchange_of(kept: [Str], call: Str) -> Exchange {
  Exchange(tune(call), none, compose(phrases_of(kept), tune(call), :three, 1), 1200)
}

// The caption as this note of the reply begins.
fn at_note(kept: [Str], call: Str, note: Int) -> Text {
  played = exchange_of(kept, call)
  while_playing(played, played.answer[note].start)
}

fn closing(kept: [Str], call: Str) -> Text {
  played = exchange_of(kept, call)
  afterward(played, played.end)
}

test "the opening never calls a chord a note" {
  (call, words) = each(
    ("D", "note is"),
    ("[GEC]", "chord, C4–E4–G4, is"),
    ("[GEC][AF]", "2 chords are"),
    ("D[GEC]", "2 steps are"),
    ("[AF]Bc", "3 steps are"),
    ("[CD]Bc", "2 notes are"),
  )

  expect at_note(["D[CEG][FA]Bcd"], call, 0)
    == "Your last {words} in phrase 1, so the mirror carries on from there."
}

// The splice is at the reply's seventh note, and its caption stays through the rest of the passage.
test "a splice never calls a chord a note" {
  (first, second, words) = each(
    ("D[CEG][FA]B", "B[ce]f", "1 shared note"),
    ("DB[CEG][FA]", "[AF][ce]f", "the shared chord F4–A4"),
    ("DB[CEG][FA]", "[GEC][AF]cef", "2 shared chords"),
    ("D[CEG][FA]B", "[FA]Bcef", "2 shared steps"),
    ("D[CEG]FAB", "AB[ce]f", "2 shared notes"),
  )

  expect at_note([first, second], "D", each(6..9)) == "It splices into phrase 2, after {words}."
}

test "the steps that a splice shares may reach back into the call" {
  expect at_note(["D[CE]A", "[EC]AB"], "D[CE]", 1)
    == "It splices into phrase 2, after 2 shared steps."
}

test "it says when it opens or splices by a top note" {
  call = each("[GE]", "G")
  expect at_note(["[CEG]A"], call, 0)
    == "The mirror follows the top note, G4, into phrase 1, and carries on from there."
  expect closing(["[CEG]A"], call)
    == "The mirror borrowed from phrase 1. It followed the top note, G4. It stopped at A4, since it knows nothing that follows."
  expect at_note(["D[CGE]", "GAB"], "D", each(3, 4))
    == "It splices into phrase 2, following the top note, G4."
}

test "a chord that nothing follows is named from its lowest key up" {
  expect closing(["[CEG]A"], "[EC]").starts_with("The mirror doesn't know what follows C4–E4 yet.")
  expect closing(["C[dBG]"], "C").contains("It stopped at G4–B4–D5, since")
}

test "more than six sources are only counted" {
  (call, credit) =
    each(("C", "10 phrases"), ("F", "7 phrases"), ("G", "phrases 5, 6, 7, 8, 9 and 10"))
  expect closing(ladder, call).starts_with("The mirror borrowed from {credit}. It stopped at F5")
}

test "a source counts once, however often it's borrowed from" {
  expect closing(["CD", "DE", "EF", "FG", "GA", "AB", "BC"], "C")
    == "The mirror borrowed from 7 phrases. Your turn."
}

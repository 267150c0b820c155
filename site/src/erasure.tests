import ./tunes { spelled, tune }

fn listed(memory: Memory) -> List<Text> {
  memory.phrases.map(it => "{it.number} {spelled(it.notes)}{if it.is_favored { "*" } else { "" }}")
}

// The proof would hold of a history in which nothing happened, so this shows that the steps do.
test "the two mirrors end up with the same phrases, under other numbers" {
  var before = Memory()
  for letters in ["CD", "DE"] { _ = before.keep(tune(letters)) }
  mirrors = live_through(History {
    before,
    notes: tune("cd"),
    meanwhile: [
      :keep(tune("EF")), :keep(tune("FG")), :erase(0), :favor_extra(true), :favor(1, true),
    ],
    afterward: [:keep(tune("GA")), :erase(2), :favor(0, true)],
  })

  expect listed(mirrors.forgetful) == ["2 DE*", "4 EF*", "6 GA"]
  expect listed(mirrors.innocent) == ["2 DE*", "3 EF*", "5 GA"]
}

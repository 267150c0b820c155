import ./tunes { listed, memory_of, spelled, tune }

// The proof would hold of a story in which nothing happened, so this shows that the moves do.
test "the two mirrors end up with the same phrases, under other numbers" {
  mirrors = live_through(Story {
    before: memory_of(["CD", "DE"]),
    notes: tune("cd"),
    meanwhile: [
      :keep(tune("EF")), :keep(tune("FG")), :erase(0), :favor_extra(true), :favor(1, true),
    ],
    afterward: [:keep(tune("GA")), :erase(2), :favor(0, true)],
  })

  expect listed(mirrors.forgetful) == ["2 DE*", "4 EF*", "6 GA"]
  expect listed(mirrors.innocent) == ["2 DE*", "3 EF*", "5 GA"]
}

// The proof leaves Undo out, and this is why. The odds are 1, 1 and 4 in 6, and each range is three
// standard deviations wide on either side.
test "an erased phrase can change where Undo puts another, but not the odds of any reply" {
  has_heard_extra = each(true, false)
  var memory = memory_of(["CDE", "FDGA"])
  extra: Int? = if has_heard_extra { memory.keep(tune("DB")) } else { none }
  undone = copy memory.phrases[1]
  memory.erase(2)
  memory.set_favored(memory.keep(tune("BDGc")), true)
  if extra is some(number) { memory.erase(number) }
  memory.restore(undone)
  expect listed(memory).join(", ")
    == if has_heard_extra { "1 CDE, 2 FDGA, 4 BDGc*" } else { "1 CDE, 2 BDGc*, 3 FDGA" }

  replies = List.filled_by(3000, seed => {
    spelled(compose(memory.phrases, tune("D"), :three, seed).notes.map(it => it.note))
  })

  for (reply, fewest, most) in [("E", 439, 561), ("GA", 439, 561), ("Gc", 1923, 2077)] {
    expect fewest <= replies.count(it => it == reply) <= most
  }
}

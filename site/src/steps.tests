import ./tunes { timed, tune }

fn heard(notes: [Note]) -> Text { steps_of(notes).map(step => step.name()).join(" ") }

test "a chord is the same step in whatever order her fingers land" {
  expect heard(tune("[CEG][GCE]A[dBG]")) == "C4–E4–G4 C4–E4–G4 A4 G4–B4–D5"
  expect steps_of(tune("[CEG]A[dB]")).map(step => (step.start, step.top()))
    == [(0, 67), (3, 69), (4, 74)]
  expect heard([]) == ""
}

test "a chord's 60 ms are counted from its first note" {
  (gap, steps) = each((30, "D4 C4–E4–G4 B4"), (31, "D4 C4–E4 G4–B4"))
  notes = timed([(62, 300, 200), (60, 300, 200), (64, 30, 200), (67, gap, 200), (71, 1, 200)])
  expect heard(notes) == steps
}

test "a slide stays single notes, unless its keys overlap" {
  expect heard(timed([(60, 0, 40), (62, 40, 40), (64, 40, 40)])) == "C4 D4 E4"
  expect heard(timed([(60, 0, 41), (62, 40, 41), (64, 40, 41)])) == "C4–D4 E4"
}

test "a chord is over once any of its keys is let go" {
  expect heard(timed([(60, 0, 20), (64, 10, 200), (67, 10, 200)])) == "C4–E4 G4"
  expect heard(timed([(60, 0, 200), (64, 10, 10), (67, 10, 200)])) == "C4–E4 G4"
}

test "a key that's already in a chord starts another step" {
  expect heard(tune("[CECG]")) == "C4–E4 C4–G4"
}

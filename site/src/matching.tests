import ./tunes { phrases_of, pitches, tune }

fn scored(tunes: [Str]) -> List<Score> { scores_of(phrases_of(tunes)) }

fn heard(letters: Str) -> List<Step> { steps_of(tune(letters)) }

test "a longer match wins, wherever it is" {
  phrases = scored(["GEA", "CDEF", "DEB"])
  expect longest_matches(phrases, heard("ACDE")) == [Match { phrase: 1, next: 3, length: 3 }]
}

test "equally long matches are all found, even within one phrase" {
  expect longest_matches(scored(["DEFDEG", "EA", "DEB"]), heard("CDE")) == [
    Match { phrase: 0, next: 2, length: 2 },
    Match { phrase: 0, next: 5, length: 2 },
    Match { phrase: 2, next: 2, length: 2 },
  ]
}

test "a passage that ends its phrase gives way to a shorter one that goes on" {
  phrases = scored(["CDE", "EG"])
  expect longest_matches(phrases, heard("CDE")) == [Match { phrase: 1, next: 1, length: 1 }]
}

test "a match doesn't run from the end of one phrase into the next" {
  expect longest_matches(scored(["CD", "EF"]), heard("CD")) == []
  expect longest_matches(scored(["CD", "EF"]), heard("CDE"))[0].length == 1
}

test "nothing matches an empty context, or in an empty memory" {
  expect longest_matches(scored(["CDE"]), []) == []
  expect longest_matches([], heard("C")) == []
}

test "the mirror can continue from any note but one that has only ended a phrase" {
  phrases = scored(["CDE", "GD"])
  expect pitches("CDEFG").filter(pitch => can_continue_from(phrases, pitch)) == pitches("CDG")
}

test "a chord matches as one step, and only with exactly the same keys" {
  phrases = scored(["D[CEG]A", "D[EG]B", "D[CDEG]c"])
  expect longest_matches(phrases, heard("D[GCE]")) == [Match { phrase: 0, next: 2, length: 2 }]
}

test "with no whole step to go by, all steps with its top note tie, whatever came before them" {
  phrases = scored(["D[GCE]A", "FGB", "D[EG]", "D[Gc]A"])
  expect longest_matches(phrases, heard("D[GE]"))
    == [Match { phrase: 0, next: 2, length: 0 }, Match { phrase: 1, next: 2, length: 0 }]
}

test "a top note further back doesn't lengthen a match" {
  expect longest_matches(scored(["[CG]AB", "DAc"]), heard("GA")).map(it => it.length) == [1, 1]
}

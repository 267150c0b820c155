import ./tunes { phrases_of, pitches }

test "a longer match wins, wherever it is" {
  phrases = phrases_of(["GEA", "CDEF", "DEB"])
  expect longest_matches(phrases, pitches("ACDE")) == [Match { phrase: 1, next: 3, length: 3 }]
}

test "equally long matches are all found, even within one phrase" {
  expect longest_matches(phrases_of(["DEFDEG", "EA", "DEB"]), pitches("CDE")) == [
    Match { phrase: 0, next: 2, length: 2 },
    Match { phrase: 0, next: 5, length: 2 },
    Match { phrase: 2, next: 2, length: 2 },
  ]
}

test "a passage that ends its phrase gives way to a shorter one that goes on" {
  phrases = phrases_of(["CDE", "EG"])
  expect longest_matches(phrases, pitches("CDE")) == [Match { phrase: 1, next: 1, length: 1 }]
}

test "a match doesn't run from the end of one phrase into the next" {
  expect longest_matches(phrases_of(["CD", "EF"]), pitches("CD")) == []
  expect longest_matches(phrases_of(["CD", "EF"]), pitches("CDE"))[0].length == 1
}

test "nothing matches an empty context, or in an empty memory" {
  expect longest_matches(phrases_of(["CDE"]), []) == []
  expect longest_matches([], pitches("C")) == []
}

test "the mirror can continue from any note but one that has only ended a phrase" {
  phrases = phrases_of(["CDE", "GD"])
  expect pitches("CDEFG").filter(pitch => can_continue_from(phrases, pitch)) == pitches("CDG")
}

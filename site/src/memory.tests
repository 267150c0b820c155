import json
import ./tunes { listed, memory_of, tune }

test "phrases keep their numbers when another is erased" {
  var memory = memory_of(["CD", "EF", "GA"])
  memory.set_favored(3, true)
  memory.erase(2)
  expect memory.keep(tune("Bc")) == 4
  expect listed(memory) == ["1 CD", "3 GA*", "4 Bc"]
}

test "a restored phrase goes back to its place, still favored" {
  var memory = memory_of(["CD", "EF", "GA"])
  memory.set_favored(2, true)
  erased = memory.phrases[1]
  memory.erase(2)
  memory.restore(erased)
  expect listed(memory) == ["1 CD", "2 EF*", "3 GA"]
}

test "a restored phrase doesn't displace the one that took its number" {
  var memory = memory_of(["CD", "EF"])
  erased = memory.phrases[1]
  memory.erase(2)
  _ = memory.keep(tune("GA"))
  memory.restore(erased)
  expect listed(memory) == ["1 CD", "2 GA", "3 EF"]
}

test "several erasures can be undone in any order, and no other phrase changes" {
  var memory = memory_of(["CD", "EF", "GA", "Bc", "de"])
  memory.set_favored(2, true)
  memory.set_favored(3, true)
  erased = copy memory.phrases
  for number in [1, 3, 5] { memory.erase(number) }
  for number in each([1, 3, 5], [5, 3, 1], [3, 5, 1]) { memory.restore(erased[number - 1]) }
  expect listed(memory) == ["1 CD", "2 EF*", "3 GA*", "4 Bc", "5 de"]
}

test "a phrase that comes back as the newest keeps its star, and so do the others" {
  var memory = memory_of(["CD", "EF"])
  memory.set_favored(1, true)
  memory.set_favored(2, true)
  erased = memory.phrases[1]
  memory.erase(2)
  for letters in ["GA", "Bc"] { _ = memory.keep(tune(letters)) }
  memory.restore(erased)
  expect listed(memory) == ["1 CD*", "2 GA", "3 Bc", "4 EF*"]
}

test "the phrases are renumbered only once the numbers run out" {
  var memory = memory_of(["CD"])
  memory.restore(Phrase { number: Int.max_value() - 1, notes: tune("EF"), is_favored: true })
  expect memory.keep(tune("GA")) == Int.max_value()
  expect memory.keep(tune("Bc")) == 4
  expect listed(memory) == ["1 CD", "2 EF*", "3 GA", "4 Bc"]
}

test "saved text is refused if it repeats a number or has a note that's off the keyboard" {
  saved = json.encode(memory_of(["CD", "EF"]))
  expect json.try_decode<Memory>(saved) == memory_of(["CD", "EF"])
  expect json.try_decode<Memory>(saved.replace(`"number":2`, `"number":1`)) is none
  expect json.try_decode<Memory>(saved.replace(`"pitch":60`, `"pitch":12`)) is none
}

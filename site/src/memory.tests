import json
import ./tunes { spelled, tune }

fn memory_of(tunes: [Str]) -> Memory {
  var memory = Memory()
  for letters in tunes { _ = memory.keep(tune(letters)) }
  memory
}

fn listed(memory: Memory) -> List<Text> {
  memory.phrases.map(it => "{it.number} {spelled(it.notes)}{if it.is_favored { "*" } else { "" }}")
}

test "phrases keep their numbers when another is erased" {
  var memory = memory_of(["CD", "EF", "GA"])
  memory.set_favored(3, true)
  memory.erase(2)
  expect memory.keep(tune("Bc")) == 4
  expect listed(memory) == ["1 CD", "3 GA*", "4 Bc"]
}

test "a restored phrase goes back to its place, still favored" {
  var memory = memory_of(["CD", "EF", "GA"])
  memory.set_favored(2, true)
  erased = memory.phrases[1]
  memory.erase(2)
  memory.restore(erased)
  expect listed(memory) == ["1 CD", "2 EF*", "3 GA"]
}

test "a restored phrase doesn't displace the one that took its number" {
  var memory = memory_of(["CD", "EF"])
  erased = memory.phrases[1]
  memory.erase(2)
  _ = memory.keep(tune("GA"))
  memory.restore(erased)
  expect listed(memory) == ["1 CD", "2 GA", "3 EF"]
}

test "saved text is refused if it repeats a number or has a note that's off the keyboard" {
  saved = json.encode(memory_of(["CD", "EF"]))
  expect json.try_decode<Memory>(saved) == memory_of(["CD", "EF"])
  expect json.try_decode<Memory>(saved.replace(`"number":2`, `"number":1`)) is none
  expect json.try_decode<Memory>(saved.replace(`"pitch":60`, `"pitch":12`)) is none
}

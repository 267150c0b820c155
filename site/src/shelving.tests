import ./tunes { phrases_of }

const six: List<Str> = ["CD", "DE", "EF", "FG", "GA", "AB"]

fn on_a_phone(wanted: [Int]) -> List<Int> {
  arrange(phrases_of(six), wanted, 390).phrases.map(phrase => phrase.number)
}

test "wanted phrases come before the newest, as far as there's room" {
  expect on_a_phone([]) == [3, 4, 5, 6]
  expect on_a_phone([6, 2, 2, 1]) == [1, 2, 5, 6]
  expect on_a_phone([5, 1, 2, 3, 4]) == [1, 2, 3, 5]
}

test "a short row is centered" {
  shelving = arrange(phrases_of(["CD", "EF"]), [], 1000)
  expect shelving.slot == 20.0 and shelving.left == 30.0
  expect shelving.x_of(2, 0)?.to_fixed(6) == "52.600000" and shelving.x_of(3, 0) is none
}

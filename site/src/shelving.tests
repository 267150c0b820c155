import ./tunes { phrases_of }

const six: List<Str> = ["CD", "DE", "EF", "FG", "GA", "AB"]

fn on_a_phone(wanted: [Int]) -> List<Int> {
  arrange(phrases_of(six), wanted, [], 390).phrases.map(phrase => phrase.number)
}

test "wanted phrases come before the newest, as far as there's room" {
  expect on_a_phone([]) == [3, 4, 5, 6]
  expect on_a_phone([6, 2, 2, 1]) == [1, 2, 5, 6]
  expect on_a_phone([5, 1, 2, 3, 4]) == [1, 2, 3, 5]
}

test "a short row is centered" {
  shelving = arrange(phrases_of(["CD", "EF"]), [], [], 1000)
  expect shelving.slot == 20.0 and shelving.left == 30.0
  expect shelving.x_of(2, 0)?.to_fixed(6) == "52.600000" and shelving.x_of(3, 0) is none
}

test "sources with no card get one marker each, in the order that they were heard" {
  shelving = arrange(phrases_of(six), [3, 4, 5, 6], [2, 3, 2, 1, 4], 330)
  expect shelving.markers.map(it => it.number) == [2, 1]
  expect shelving.x_of(2, 1) == 5.0 and shelving.x_of(1, 1) == 15.0
}

// Two digits need 18 pixels, so 17 markers can have them in 320.
test "a marker leaves out its number only when that won't fit" {
  (count, numbered) = each((17, 17), (18, 9), (29, 9), (30, 0))
  sources = List.filled_by(count, i => i + 1)
  shelving = arrange(phrases_of(List.filled(40, "CD")), [], sources, 320)
  expect shelving.markers.size == count
    and shelving.markers.count(it => it.shows_number) == numbered
}

// The cards are 100 pixels wide, so the gaps are at 33, 66, 99 and 132, where the markers end.
test "a thread leaves its card by the nearest gap that's under it" {
  shelving = arrange(phrases_of(List.filled(8, "CD")), [], [1, 2, 3, 4], 400)
  (number, x, way_out) = each(
    (5, 45.0, 33.0),
    (5, 55.0, 66.0),
    (5, 13.0, 33.0),
    (6, 13.0, 32.0),
    (6, 40.0, 40.0),
    (8, 13.0, 13.0),
  )

  expect shelving.way_out(number, x).round() == way_out
}

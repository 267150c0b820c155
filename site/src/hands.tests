// The key under each finger that's down, worked out from the angles as a browser would draw them.
fn keys_touched(held: [Pitch]) -> List<Pitch?> {
  Side.all.flat_map(side => {
    hand = pose(side, held, held)
    hand.bends.filter(bend => bend.is_down).map(bend => {
      (finger, angle) = (bend.finger, bend.turn * pi / 180.0)
      x = hand.x + side.direction() * (finger.base_x - angle.sin() * finger.length * bend.stretch)
      y = hand.y + finger.base_y + angle.cos() * finger.length * bend.stretch
      keys.pitch_at(x / (keys.width * key_width), (glass_height - y) / key_depth)
    })
  })
}

test "a finger lands on whichever key is held" {
  pitch = Pitch(each(60..=77))
  expect keys_touched([pitch]) == [some(pitch)]
}

test "both hands spread to hold a chord" {
  expect keys_touched([60, 63, 67, 70, 77]) == [some(67), some(63), some(60), some(70), some(77)]
}

test "a hand stays where it last played, with its fingers lifted" {
  expect keys_touched([]) == []
  expect pose(:left, [60, 77], []).x == pose(:left, [60], [60]).x
  expect pose(:left, [60, 77], []).x < pose(:left, [], []).x
}

// The phrases' colors, as hues.

// Neighbors are far apart on the color wheel, and none is the gold of the player's own notes.
const hues: List<Int> = [195, 345, 140, 290, 40, 240, 120, 320, 170, 15, 265]

pub fn usual_hue(number: Int) -> Int {
  claim never panics

  hues[(number.floor_mod(hues.size) - 1).floor_mod(hues.size)]
}

// The hue of each source of a reply. That's its usual one, unless an earlier source has taken it.
// Once they're all taken, they can each be used again.
pub fn hues_for(sources: [Int]) -> Map<Int, Int> {
  claim every source in sources { result.has(source) }
  claim every number, _ in result { sources.has(number) }
  claim if result.size <= 11 { are_distinct(result) }

  var chosen = Map<Int, Int>(), free = hues
  for source in sources {
    invariant if chosen.size <= 11 {
      chosen.size + free.size == 11 and are_distinct(chosen) and every i, hue in free {
        not free[..i].has(hue) and every _, taken in chosen { taken != hue }
      }
    }

    if chosen.has(source) { continue }
    if free.is_empty() { free = hues }
    chosen[source] = free.remove(free.find(usual_hue(source)) else 0)
  }

  chosen
}

spec fn are_distinct(chosen: Map<Int, Int>) -> Bool {
  every one, hue in chosen {
    every other, other_hue in chosen { one == other or hue != other_hue }
  }
}

test "a source keeps its usual color if it can" {
  expect hues_for([3, 1, 3, 12]).values() == [140, 195, 345]
}

test "with many sources, the colors are shared out evenly" {
  chosen = hues_for(List.filled_by(44, i => i * 11)).values()
  expect hues.all(hue => chosen.count(it => it == hue) == 4)
}

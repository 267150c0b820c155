import ./memory { Memory }
import ./tunes { phrases_of, spelled, tune }

fn played(reply: Reply) -> Text { spelled(reply.notes.map(it => it.note)) }

// Every reply that a hundred seeds give, in alphabetical order.
fn replies(tunes: [Str], call: Str, reach: Reach) -> List<Text> {
  phrases = phrases_of(tunes)
  var all = List.filled_by(100, seed => played(compose(phrases, tune(call), reach, seed)))
  all.sort()
  all.dedup()
  all
}

test "the mirror goes on from the end of one phrase into another, until it's stuck" {
  reply = compose(phrases_of(["CDEF", "AEFGB"]), tune("CD"), :three, 1)
  expect played(reply) == "EFGB" and reply.ending == :stuck
  expect reply.notes.map(it => (it.source, it.found.length)) == [(1, 2), (1, 3), (2, 2), (2, 3)]
}

test "there's no reply to a note that nothing has followed, or to silence" {
  expect replies(["CDE"], "CDE", :three) == [""]
  expect replies(["CDE"], "", :three) == [""]
}

test "the opening follows the whole call, however short the reach" {
  expect replies(["CDEFG", "ADEFB"], "CDEF", :two) == ["G"]
}

test "it splices wherever phrases share as many notes as are within reach" {
  expect replies(["CDEFG", "ADEFB"], "CD", :three) == ["EFB", "EFG"]
  expect replies(["CDEFG", "ADEFB"], "CD", :five) == ["EFG"]
  expect replies(["CDEFG", "ABEFc"], "CD", :three) == ["EFG"]
  expect replies(["CDEFG", "ABEFc"], "CD", :two) == ["EFG", "EFc"]
  expect replies(["CDEFGAB", "cDEFGAd"], "CD", :five) == ["EFGAB", "EFGAd"]
  expect replies(["CDEFGAB", "cDEFGAd"], "CD", :everything) == ["EFGAB"]
}

// The claims read these limits from the same table as the code, so only a test can pin them.
test "each reach splices at just its own number of shared notes, and no fewer" {
  (reach, count) = each((Reach.two, 2), (Reach.three, 3), (Reach.five, 5))
  (enough, too_few) = ("DEFGA"[..count], "DEFGA"[..count - 1])
  expect replies(["C{enough}c", "B{enough}d"], "C", reach) == ["{enough}c", "{enough}d"]
  expect replies(["C{too_few}c", "B{too_few}d"], "C", reach) == ["{too_few}c"]
}

test "with no limit on its reach, even forty shared notes aren't enough for a splice" {
  trill = "DE".repeat(20)
  expect replies(["C{trill}c", "B{trill}d"], "C", :everything) == ["{trill}c"]
}

test "it doesn't hop between phrases while they agree" {
  for seed in 0..50 {
    reply = compose(phrases_of(["CDEFGAB", "CDEFGAB"]), tune("C"), :two, seed)
    expect reply.notes.size == 6 and reply.notes.all(it => it.source == reply.notes[0].source)
  }
}

test "a tune that could go round forever rests where its phrase ends" {
  reply = compose(phrases_of(["CDEFGC"]), tune("C"), :three, 1)
  expect played(reply) == "DEFGCDEFGCDEFGC" and reply.ending == :rested
}

test "the shortest turn is twelve notes" {
  expect played(compose(phrases_of(["CC"]), tune("C"), :three, 1)) == "C".repeat(12)
}

test "a longer call gets a longer reply, up to a limit" {
  phrases = phrases_of(["CDEFGC"])
  expect compose(phrases, tune("B".repeat(21) + "C"), :three, 1).notes.size == 25
  expect compose(phrases, tune("B".repeat(200) + "C"), :three, 1).notes.size == 48
}

test "a favored phrase wins four ties in five, but never beats a longer match" {
  var phrases = phrases_of(["CDE", "FDG"])
  phrases[1].is_favored = true
  ties = List.filled_by(1000, seed => played(compose(phrases, tune("AD"), :three, seed)))
  expect 760 < ties.count(it => it == "G") < 840
  for seed in 0..50 {
    expect played(compose(phrases, tune("CD"), :three, seed)) == "E"
  }
}

// The odds are in ninths or fifths of 900, and 45 is three standard deviations or more.
test "whole steps come before top notes, and stars weigh among either" {
  var phrases = phrases_of(["D[CEG]A", "F[EGC]B", "DGc"])
  phrases[1].is_favored = true
  phrases[2].is_favored = true
  (call, odds) = each(
    ("D[GEC]", [900, 0, 0, 0]),
    ("G", [0, 0, 900, 0]),
    ("[CEG]", [180, 720, 0, 0]),
    ("[GE]", [100, 400, 400, 0]),
    ("[CE]", [0, 0, 0, 900]),
  )

  all = List.filled_by(900, seed => played(compose(phrases, tune(call), :three, seed)))
  for i, reply in ["A", "B", "c", ""] {
    leeway = if odds[i] is 0 | 900 { 0 } else { 45 }
    expect (all.count(it => it == reply) - odds[i]).abs() <= leeway
  }
}

test "its reach counts a chord as one" {
  tunes = ["D[CEG][FAc]B", "e[FAc]d", "f[GEC][cAF]C"]
  expect replies(tunes, "D", :three) == ["CEGFAcB"]
  expect replies(tunes, "D", :two) == ["CEGFAcB", "CEGFAcC"]
  all = List.filled_by(900, seed => played(compose(phrases_of(tunes), tune("D"), :two, seed)))
  expect 405 <= all.count(it => it == "CEGFAcB") <= 495
}

test "a turn is counted in notes, and ends without the chord that would take it past 48" {
  (chord, times, notes) =
    each(("[CDEGA]", 1, 15), ("[CDEGA]", 5, 25), ("[CDEGA]", 10, 45), ("[CEG]", 20, 48))

  reply = compose(phrases_of([chord.repeat(2)]), tune(chord.repeat(times)), :three, 1)
  expect reply.notes.size == notes and reply.ending == :rested
}

test "a chord of every key is borrowed whole" {
  cluster = List.filled_by(18, i => Note { pitch: 77 - i, gap: 1, hold: 200 })
  reply = compose([Phrase { number: 1, notes: cluster + cluster }], cluster, :three, 1)
  expect reply.notes.map(it => it.note) == cluster
}

// With so few pitches, phrases often share passages.
type Low = Int where 60 <= it <= 62

fn memory_with_stars(tunes: [List<Low>]) -> Memory {
  var memory = Memory()
  for i, lows in tunes {
    number = memory.keep(lows.map(pitch => Note { pitch, gap: 100 * lows.size % 900, hold: 90 }))
    memory.set_favored(number, lows.size % 3 == 0)
  }

  memory
}

test "after an erasure, replies are those of a mirror that never heard the phrase" (
  earlier: List<List<Low>>,
  erased: List<Low>,
  later: List<List<Low>>,
  call: List<Low>,
  reach: Reach,
  seed: Int,
) {
  var forgetful = memory_with_stars(earlier + [erased] + later)
  forgetful.erase(earlier.size + 1)
  innocent = memory_with_stars(earlier + later)

  heard = call.map(pitch => Note { pitch, gap: 300, hold: 200 })
  after_erasing = compose(forgetful.phrases, heard, reach, seed)
  without = compose(innocent.phrases, heard, reach, seed)
  expect after_erasing.notes.map(it => (it.note, it.found))
    == without.notes.map(it => (it.note, it.found))
  expect after_erasing.notes.all(it => it.source != earlier.size + 1)
}

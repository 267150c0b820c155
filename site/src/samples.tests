import ./notes { Phrase }
import ./reply

test "the last sample always gets a full reply, spliced from several phrases" {
  phrases = List.filled_by(all.size, i => Phrase { number: i + 1, notes: all[i] })
  for seed in 0..200 {
    composed = reply.compose(phrases, all[all.size - 1], :three, seed)
    expect composed.ending == :rested and Set.of(composed.notes.map(it => it.source)).size > 1
  }
}

// Checks replies against a slow, plain model of the rules, which shares no code with the composer.
import ./exchange { Exchange }
import ./notes { Note, Phrase, Pitch }
import ./reply { Reach, compose }

// With few keys, and times on either side of each limit, phrases share steps and nearly make
// chords.
type Small = Int where 0 <= it <= 3
data Touch { pitch: Small, gap: Small, hold: Small }

fn notes_for(touches: [Touch]) -> List<Note> {
  touches.map(it => Note {
    pitch: 60 + it.pitch,
    gap: [0, 30, 31, 300][it.gap],
    hold: [30, 31, 200, 3000][it.hold],
  })
}

data Stroke { place: Int, pitch: Pitch, down: Int, up: Int }

fn grouped(strokes: [Stroke]) -> List<List<Stroke>> {
  var groups = List<List<Stroke>>()
  for stroke in strokes {
    joins = groups.last() is some(group)
      and stroke.down - group[0].down <= 60
      and group.all(it => it.pitch != stroke.pitch and stroke.down < it.up)
    if joins { groups[groups.size - 1].push(stroke) } else { groups.push([stroke]) }
  }

  groups
}

data Chord { notes: List<Note>, rising: List<Pitch> }

fn chords_in(played: [Note]) -> List<Chord> {
  strokes = List.filled_by(played.size, place => {
    down = played[..=place].sum(it => it.gap)
    Stroke { place, pitch: played[place].pitch, down, up: down + played[place].hold }
  })

  grouped(strokes).map(group => Chord {
    notes: group.map(it => played[it.place]),
    rising: group.map(it => it.pitch).sorted(),
  })
}

// The steps that may come after these.
fn allowed(kept: [List<Chord>], heard: [Chord]) -> List<Chord> {
  var found = List<Chord>()
  for length in reverse 1..=heard.size {
    wanted = heard.last_items(length).map(it => it.rising)
    for chords in kept {
      for next in length..chords.size {
        if chords[next - length..next].map(it => it.rising) == wanted { found.push(chords[next]) }
      }
    }

    if not found.is_empty() { return found }
  }

  for chords in kept {
    for next in 1..chords.size {
      if chords[next - 1].rising.max() == heard.last()?.rising.max() { found.push(chords[next]) }
    }
  }

  found
}

fn pairs_in(chords: [Chord]) -> List<(Pitch, Pitch)> {
  pitches = chords.flat_map(it => it.rising)
  List.filled_by(max(pitches.size - 1, 0), i => (pitches[i], pitches[i + 1]))
}

test "a reply is made of the steps that the rules allow, and runs no two together" (
  tunes: [[Touch; 8]; 3],
  touches: List<Touch>,
  reach: Reach,
  seed: Int,
) {
  phrases = List.filled_by(tunes.size, i => Phrase { number: i + 1, notes: notes_for(tunes[i]) })
  kept = phrases.map(phrase => chords_in(phrase.notes))
  call = notes_for(touches)
  composed = compose(phrases, call, reach, seed)
  played = composed.notes.map(it => it.note)
  cues = Exchange(call, none, composed, 0).answer
  sounded = grouped(List.filled_by(cues.size, place => {
    Stroke { place, pitch: cues[place].pitch, down: cues[place].start, up: cues[place].end }
  }))

  known_pairs = kept.flat_map(chords => pairs_in(chords))
  var heard = chords_in(call), in_mind = heard.size, count = 0
  for choice in composed.choices {
    taken = played[count..count + choice.step.keys.size]
    chord = allowed(kept, heard.last_items(in_mind)).first_where(it => it.notes == taken)
      else panic("the rules don't allow this step")
    expect sounded.any(group => group[0].place == count)
    heard.push(chord)
    expect pairs_in(heard).last_items(taken.size).all(pair => known_pairs.has(pair))
    count += taken.size
    in_mind = [2, 3, 5, heard.size][Int(reach)]
  }

  expect count == played.size and count <= 48
  next = allowed(kept, heard.last_items(in_mind))
  if composed.ending == :stuck {
    expect next.is_empty()
  } else {
    expect count >= call.size.clamp(12, 48) or next.any(it => count + it.notes.size > 48)
  }
}

// Composes the mirror's reply to a call. It depends on nothing but its arguments, so a phrase that
// isn't among them can't sway it.
import json { Json }
import random
import ./matching {
  Match, Score, can_continue_from, is_longest_match, is_match, longest_matches, scores_of,
}
import ./notes { Note, Phrase, Pitch, sound_alike }
import ./steps { Step, is_whole_step, steps_of }

part reply_proofs

// Among equally long matches, one in a favored phrase is this many times as likely.
pub const favor_weight = 4

// How many of the latest steps the mirror keeps in mind once its reply has begun. Wherever two
// phrases share that many, they match equally well, and it may splice from one to the other.
pub type Reach = two | three | five | everything
pub Reach is Json

table reach_limit(reach: Reach) -> Size? {
  :two        => 2
  :three      => 3
  :five       => 5
  :everything => none
}

// A step of a reply, and the match that led to it.
pub data Choice { step: Step, found: Match }

// A note of a reply. It's at `place` in the phrase whose number is `source`.
pub data Borrowed { note: Note, source: Int, place: Int, found: Match }

// The mirror either rests because it has had its turn, or is stuck because nothing matches.
pub type Ending = rested | stuck

pub data Reply { choices: List<Choice>, notes: List<Borrowed>, ending: Ending }

// The mirror plays about as many notes as the call had, and then finishes the phrase that it's in.
pub const shortest_turn = 12
pub const longest_turn = 48

// The reply's first step follows from the whole call, and the others from what's within reach.
spec fn context_of(call: [Step], earlier: [Choice], reach: Reach) -> [Step] {
  heard = call + earlier.map(it => it.step)
  match reach_limit(reach) {
    some(limit) if earlier.size > 0 and heard.size > limit => heard[heard.size - limit..]
    else => heard
  }
}

spec fn follows_on(scores: [Score], context: [Step], choice: Choice) -> Bool {
  is_longest_match(scores, context, choice.found)
    and choice.step == scores[choice.found.phrase].steps[choice.found.next]
}

// The same notes in the same rhythm, from the same places. Only their sources' numbers may differ.
pub spec fn is_same_music(these: [Borrowed], those: [Borrowed]) -> Bool {
  these.size == those.size and every i in 0..these.size {
    these[i].note == those[i].note
      and these[i].place == those[i].place
      and these[i].found == those[i].found
  }
}

// The note is copied, with its timing, from the place that it names.
spec fn is_true_to_source(phrases: [Phrase], borrowed: Borrowed) -> Bool {
  0 <= borrowed.found.phrase < phrases.size
    and phrases[borrowed.found.phrase].number == borrowed.source
    and phrases[borrowed.found.phrase].notes.get(borrowed.place) == borrowed.note
}

// Reading each chord from its lowest key up, a phrase has these two pitches one after the other.
// They're either in one chord, or on either side of the join between two steps.
spec fn has_pair(scores: [Score], first: Pitch, second: Pitch) -> Bool {
  any score in scores {
    any at, step in score.steps {
      (at > 0 and score.steps[at - 1].top() == first and step.keys[0] == second)
        or any i in 1..step.keys.size { step.keys[i - 1] == first and step.keys[i] == second }
    }
  }
}

// Where each note comes from, and where those of a whole step would.
spec fn origins_of(notes: [Borrowed]) -> [(Match, Int)] { notes.map(it => (it.found, it.place)) }

spec fn origins_in(choice: Choice) -> [(Match, Int)] {
  range_list(choice.step.start, choice.step.end()).map(place => (choice.found, place))
}

spec fn step_before(call: [Step], choices: [Choice], at: Int) -> Step {
  if at == 0 { call[call.size - 1] } else { choices[at - 1].step }
}

pub fn compose(phrases: [Phrase], call: [Note], reach: Reach, seed: Int) -> Reply {
  // So all that `choose_steps` claims is true of the reply.
  claim (result.choices, result.ending)
    == choose_steps(scores_of(phrases), steps_of(call), call.size, reach, seed)

  // The reply's notes are those of whole steps, with her order of fingers, gaps and holds.
  claim every choice in result.choices {
    is_whole_step(phrases[choice.found.phrase].notes, choice.step)
  }

  claim origins_of(result.notes) == result.choices.flat_map(origins_in)
  claim every borrowed in result.notes { is_true_to_source(phrases, borrowed) }
  claim if result.ending == :rested { result.notes.size >= shortest_turn }
  claim result.notes.size <= longest_turn
  claim terminates

  (choices, ending) = choose_steps(scores_of(phrases), steps_of(call), call.size, reach, seed)
  notes = borrow_notes(phrases, choices)
  Reply { choices, notes, ending }
}

fn borrow_notes(phrases: [Phrase], choices: [Choice]) -> List<Borrowed> {
  claim origins_of(result) == choices.flat_map(origins_in)
  claim result.size == note_count(choices)
  claim every borrowed in result { is_true_to_source(phrases, borrowed) }

  var notes = List<Borrowed>()
  for choice in choices {
    phrase = phrases[choice.found.phrase]
    lent = List.filled_by(choice.step.keys.size, i => {
      place = choice.step.start + i
      Borrowed { note: phrase.notes[place], source: phrase.number, place, found: choice.found }
    })

    notes.append(lent)
  }

  notes
}

fn choose_steps(
  scores: [Score],
  call: [Step],
  notes_in_call: Size,
  reach: Reach,
  seed: Int,
) -> (List<Choice>, Ending) {
  // Every consecutive pair of notes occurs in a kept phrase, as does the join with the call.
  claim every at, choice in result.0 {
    keys = choice.step.keys
    has_pair(scores, step_before(call, result.0, at).top(), keys[0])
      and every i in 1..keys.size { has_pair(scores, keys[i - 1], keys[i]) }
  }

  // Each step continues the longest match of its context.
  claim every at, choice in result.0 {
    follows_on(scores, context_of(call, result.0[..at], reach), choice)
  }

  // It never follows a top note when some phrase goes on from the whole step.
  claim every at, choice in result.0 {
    if choice.found.is_by_top_note() { not goes_on_from(scores, step_before(call, result.0, at)) }
  }

  // The reply ends before it has had its turn only if nothing matches, and it never runs on.
  claim match result.1 {
    :stuck => every found: Match {
      not is_match(scores, context_of(call, result.0, reach), found)
    }
    :rested => note_count(result.0) >= shortest_turn
  }

  claim note_count(result.0) <= longest_turn
  claim terminates

  turn = notes_in_call.clamp(shortest_turn, longest_turn)
  var rng = random.new(seed), choices = List<Choice>(), played = 0
  while played < longest_turn {
    // Adding a step doesn't change what came before any earlier one, so each stays a longest match.
    invariant every at, earlier in choices {
      follows_on(scores, context_of(call, choices[..at], reach), earlier)
    }

    invariant played == note_count(choices) and played <= longest_turn

    context = context_after(call, choices, reach)
    choice = draw(scores, context, choices.last()?.found, edit rng) else return (choices, :stuck)
    if played + choice.step.keys.size > longest_turn { break }
    played += choice.step.keys.size
    choices.push(choice)
    if played >= turn and ends_its_phrase(scores, choice.found) { break }
  }

  (choices, :rested)
}

spec fn note_count(choices: [Choice]) -> Int { choices.sum(it => it.step.keys.size) }

spec fn goes_on_from(scores: [Score], step: Step) -> Bool {
  any score in scores {
    any next in 1..score.steps.size { score.steps[next - 1].keys == step.keys }
  }
}

fn context_after(call: [Step], earlier: [Choice], reach: Reach) -> List<Step> {
  claim result == context_of(call, earlier, reach)
  claim result.last() == if earlier.last() is some(latest) { latest.step } else { call.last() }

  var heard = call.list()
  if earlier.is_empty() { return heard }
  heard.append(earlier.map(it => it.step))
  heard.last_items(reach_limit(reach) else heard.size).list()
}

fn ends_its_phrase(scores: [Score], found: Match) -> Bool {
  found.next == scores[found.phrase].steps.size - 1
}

// Draws one of the longest matches, and takes the step that follows it.
fn draw(scores: [Score], context: [Step], previous: Match?, edit rng: random.Rng) -> Choice? {
  claim match result {
    some(choice) => follows_on(scores, context, choice)
    none => every found: Match { not is_match(scores, context, found) }
  }

  claim if result is some(choice) and choice.found.is_by_top_note() {
    not goes_on_from(scores, context[context.size - 1])
  }

  matches = longest_matches(scores, context)
  if matches.is_empty() { return none }
  weights = matches.map(it => if scores[it.phrase].is_favored { F64(favor_weight) } else { 1.0 })
  drawn = matches[rng.weighted(weights) else panic("every weight is positive")]

  // While phrases agree on the next step, hopping between them would only jumble their rhythms.
  keys = next_step(scores, drawn).keys
  found = matches.first_where(it => runs_on(previous, it) and next_step(scores, it).keys == keys)
    else drawn
  proof whole_steps_come_first(scores, context, found)
  Choice { step: next_step(scores, found), found }
}

fn next_step(scores: [Score], found: Match) -> read Step { scores[found.phrase].steps[found.next] }

// Whether this is simply the next step of the same phrase, and so isn't a splice.
fn runs_on(previous: Match?, found: Match) -> Bool {
  previous is some(it) and it.phrase == found.phrase and it.next + 1 == found.next
}

// Whether this is simply the next note of the same phrase, and so doesn't begin a splice.
pub fn Borrowed.runs_on_from(self, previous: Borrowed) -> Bool {
  @found.phrase == previous.found.phrase and @place == previous.place + 1
}

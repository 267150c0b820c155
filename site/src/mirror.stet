// What the mirror is playing, and what it has played.
import ./exchange { Exchange }
import ./history { History }
import ./library
import ./memory { Memory }
import ./notes { Note, Phrase, Pitch }
import ./playhead
import ./reply
import ./settings
import ./speaker { Speaker, Voice }
import ./stage
import ./timeline { Cue }

// Notes go to the speaker this many milliseconds early, so that a late timer can't upset the
// rhythm.
const lookahead = 80

// The gap between a replayed phrase and the reply to it.
const breath = 500

pub var latest: Exchange? = none

var remembered = History()

// How many replies ago the latest exchange was first heard, or none if it isn't a repeat.
var latest_ago: Int? = none

pub live is_playing = perform.running
pub live repeating = if @is_playing { @latest_ago } else { none }
pub live can_repeat = not @remembered.replies.is_empty()
pub live sounded = @latest?.sounded(playhead.position) else []

// The keys that are down in a replayed call, and in the reply.
pub live replayed_keys = keys_down_in(@latest?.call else [])
pub live replying_keys = keys_down_in(@latest?.answer else [])

fn keys_down_in(cues: [Cue]) -> List<Pitch> {
  if @is_playing { timeline.held_at(cues, playhead.position) } else { [] }
}

// Answers a call that the player finished `pause` milliseconds ago.
pub fn answer(call: [Note], number: Int?, pause: Int) {
  exchange = prepare(call, number, pause)
  perform(exchange, exchange.answer_start)
}

// Plays a kept phrase again, and then answers it.
pub fn replay(phrase: Phrase) { perform(prepare(phrase.notes, phrase.number, breath), 0) }

// Plays a remembered reply again, without its call.
pub fn repeat() {
  // It teaches the mirror nothing.
  claim never uses Storage
  claim never uses Random

  ago = @remembered.next_ago(@repeating)
  exchange = @remembered.recall(ago) else return
  interrupt()
  perform(exchange, exchange.answer_start, ago: ago)
}

fn prepare(call: [Note], number: Int?, pause: Int) -> Exchange {
  // The composer gets every kept phrase with its star, all of the call, and her setting. Its seed
  // is drawn afresh, so that no trace of an erased phrase can get in that way.
  claim any Random.below(_) returned seed {
    result.reply == reply.compose(library.phrases, call, settings.reach, seed)
  }

  interrupt()
  composed = reply.compose(library.phrases, call, settings.reach, Random.below(1_000_000_000))
  Exchange(call, number, composed, pause)
}

pub fn interrupt() {
  claim if old perform.running { Speaker.hush called }

  // A sound card that has stood still may be behind the mirror.
  if perform.running or Speaker.is_playing() {
    perform.stop()
    Speaker.hush()
  }

  remember.stop()
}

// A reply that was composed before an erasure may have the erased phrase in it, so it has to go.
pub fn forget() {
  claim @latest is none
  claim if old perform.running { Speaker.hush called }

  interrupt()
  @latest = none
  stage.clear_picks()
}

pub fn forget_erased() { @remembered.drop_erased(library.phrases) }

// A reply knows its phrases by their numbers, so this has to come just before those change.
pub fn follow_renumbering(memory: Memory) {
  forget()
  @remembered.renumber(memory)
}

action perform(exchange: Exchange, from: Int, ago: Int? = none) {
  restart if running

  @latest = exchange
  @latest_ago = ago
  stage.clear_picks()
  playhead.move_to(from)
  var last_start = from
  if from < exchange.answer_start {
    await sound(exchange.call, :player, from)
    last_start = exchange.call.last()?.start else from
  }

  if ago is none { remember(exchange) }
  await sound(exchange.answer, :mirror, last_start)
  await playhead.wait_until(exchange.end)
  playhead.move_to(exchange.end)
}

// A reply counts once its first note begins, which is a little after the speaker is given it.
action remember(exchange: Exchange) {
  restart if running

  await playhead.wait_until(exchange.answer_start)
  @remembered.add(exchange, library.phrases)
}

// The first cue's gap is counted from `after`.
fn sound(cues: List<Cue>, voice: Voice, after: Int) {
  // The speaker gets each cue once, in order, and nothing else.
  claim before Speaker.play(heard_as, pitch, _, gap, hold) {
    heard_as == voice
      and cues.get(Speaker.play.calls.size) is some(cue)
      and pitch == cue.pitch
      and gap == cue.start - (cues.get(Speaker.play.calls.size - 1)?.start else after)
      and hold == cue.end - cue.start
  }

  claim if succeeds { Speaker.play.calls.size == cues.size }

  for i, cue in cues {
    await playhead.wait_until(cue.start - lookahead)
    gap = cue.start - if i == 0 { after } else { cues[i - 1].start }
    Speaker.play(voice, cue.pitch, playhead.delay_until(cue.start), gap, cue.end - cue.start)
  }
}

task move_playhead {
  run while perform.running

  loop {
    _ = await Window.next_frame()
    playhead.advance()
  }
}

// What the mirror is playing, and what it has played.
import browser
import ./exchange { Exchange }
import ./history { History }
import ./library
import ./memory { Memory }
import ./notes { Note, Phrase, Pitch }
import ./reply
import ./settings
import ./speaker { Speaker, Voice }
import ./timeline { Cue }

// Notes go to the speaker this many milliseconds early, so that a late timer can't upset the
// rhythm.
const lookahead = 80

// The gap between a replayed phrase and the reply to it.
const breath = 500

pub var latest: Exchange? = none

// The sources of that reply whose cards she has asked for, from the latest back.
pub var picked = List<Int>()

// How far the latest exchange has got, in milliseconds since its call began.
pub var playhead = 0
var began_at = Clock.monotonic()
var frozen_at = Clock.monotonic()

var remembered = History()

// How many replies ago the latest exchange was first heard, or none if it isn't a repeat.
var latest_ago: Int? = none

pub live is_playing = perform.running
pub live repeating = if @is_playing { @latest_ago } else { none }
pub live can_repeat = not @remembered.replies.is_empty()
pub live sounded = @latest?.sounded(@playhead) else []

// The keys that are down in a replayed call, and in the reply.
pub live replayed_keys = keys_down_in(@latest?.call else [])
pub live replying_keys = keys_down_in(@latest?.answer else [])

fn keys_down_in(cues: [Cue]) -> List<Pitch> {
  if @is_playing { timeline.held_at(cues, @playhead) } else { [] }
}

// Answers a call that the player finished `pause` milliseconds ago.
pub fn answer(call: [Note], number: Int?, pause: Int) {
  exchange = prepare(call, number, pause)
  perform(exchange, exchange.answer_start)
}

// Plays a kept phrase again, and then answers it.
pub fn replay(phrase: Phrase) { perform(prepare(phrase.notes, phrase.number, breath), 0) }

// Plays a remembered reply again, without its call.
pub fn repeat() {
  // It teaches the mirror nothing.
  claim never uses Storage
  claim never uses Random

  ago = @remembered.next_ago(@repeating)
  exchange = @remembered.recall(ago) else return
  interrupt()
  perform(exchange, exchange.answer_start, ago: ago)
}

fn prepare(call: [Note], number: Int?, pause: Int) -> Exchange {
  // The composer gets every kept phrase with its star, all of the call, and her setting. Its seed
  // is drawn afresh, so that no trace of an erased phrase can get in that way.
  claim any Random.below(_) returned seed {
    result.reply == reply.compose(library.phrases, call, settings.reach, seed)
  }

  interrupt()
  composed = reply.compose(library.phrases, call, settings.reach, Random.below(1_000_000_000))
  Exchange(call, number, composed, pause)
}

pub fn interrupt() {
  claim if old perform.running { Speaker.hush called }

  // A sound card that has stood still may be behind the mirror.
  if perform.running or Speaker.is_playing() {
    perform.stop()
    Speaker.hush()
  }

  remember.stop()
}

// A reply that was composed before an erasure may have the erased phrase in it, so it has to go.
pub fn forget() {
  claim @latest is none
  claim if old perform.running { Speaker.hush called }

  interrupt()
  @latest = none
  @picked.clear()
}

pub fn forget_erased() { @remembered.drop_erased(library.phrases) }

// A reply knows its phrases by their numbers, so this has to come just before those change.
pub fn follow_renumbering(memory: Memory) {
  forget()
  @remembered.renumber(memory)
}

pub fn pick(source: Int) { @picked.insert(0, source) }

fn elapsed() -> Int { (Clock.monotonic() - @began_at).ms() }

action perform(exchange: Exchange, from: Int, ago: Int? = none) {
  restart if running

  @latest = exchange
  @latest_ago = ago
  @picked.clear()
  @playhead = from
  @began_at = Clock.monotonic() - Duration.from_ms(from)
  var last_start = from
  if from < exchange.answer_start {
    await sound(exchange.call, :player, from)
    last_start = exchange.call.last()?.start else from
  }

  if ago is none { remember(exchange) }
  await sound(exchange.answer, :mirror, last_start)
  await wait_until(exchange.end)
  @playhead = exchange.end
}

// A reply counts once its first note begins, which is a little after the speaker is given it.
action remember(exchange: Exchange) {
  restart if running

  await wait_until(exchange.answer_start)
  @remembered.add(exchange, library.phrases)
}

// The first cue's gap is counted from `after`.
fn sound(cues: List<Cue>, voice: Voice, after: Int) {
  // The speaker gets each cue once, in order, and nothing else.
  claim before Speaker.play(heard_as, pitch, _, gap, hold) {
    heard_as == voice
      and cues.get(Speaker.play.calls.size) is some(cue)
      and pitch == cue.pitch
      and gap == cue.start - (cues.get(Speaker.play.calls.size - 1)?.start else after)
      and hold == cue.end - cue.start
  }

  claim if succeeds { Speaker.play.calls.size == cues.size }

  for i, cue in cues {
    await wait_until(cue.start - lookahead)
    gap = cue.start - if i == 0 { after } else { cues[i - 1].start }
    Speaker.play(voice, cue.pitch, delay_until(cue.start), gap, cue.end - cue.start)
  }
}

// If the page was busy when that time came, all that's left is put off by as much.
// Otherwise the notes that it had missed would sound at once.
fn delay_until(time: Int) -> Int {
  left = time - elapsed()
  if left >= 0 { return left }
  @began_at += Duration.from_ms(-left)
  0
}

fn wait_until(time: Int) {
  while elapsed() < time { await sleep(Duration.from_ms(time - elapsed())) }
}

// The sound stands still while the page is frozen, as it is once she has gone to another. So does
// the mirror, or its hands would get ahead of its notes.
task stand_still_while_frozen {
  document.on("freeze", _ => @frozen_at = Clock.monotonic())
  document.on("resume", _ => @began_at += Clock.monotonic() - @frozen_at)
}

task move_playhead {
  run while perform.running

  loop {
    _ = await Window.next_frame()
    @playhead = elapsed()
  }
}

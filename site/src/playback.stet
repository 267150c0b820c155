// Performs an exchange, and keeps it on show afterward.
import ./exchange { Exchange }
import ./notes { Pitch }
import ./playhead
import ./repeats
import ./speaker { Speaker, Voice }
import ./stage
import ./timeline { Cue }

// Notes go to the speaker this many milliseconds early, so that a late timer can't upset the
// rhythm.
const lookahead = 80

// In a repeat, `ago` is how many replies ago the exchange was first heard.
pub data Performance { exchange: Exchange, ago: Int? = none }

// playhead.stet has how far it has got, which changes with every frame.
var latest: Performance? = none

pub live shown = @latest?.exchange
pub live is_playing = perform.running
pub live repeating = if @is_playing { @latest?.ago } else { none }
pub live sounded = @shown?.sounded(playhead.position) else []

// The keys that are down in a replayed call, and in the reply.
pub live replayed_keys = keys_down_in(@shown?.call else [])
pub live replying_keys = keys_down_in(@shown?.answer else [])

fn keys_down_in(cues: [Cue]) -> List<Pitch> {
  if @is_playing { timeline.held_at(cues, playhead.position) } else { [] }
}

// Silences the mirror. What it has played so far stays on show.
pub fn stop() {
  claim if old perform.running { Speaker.hush called }

  // A sound card that has stood still may be behind the playhead.
  if perform.running or Speaker.has_notes_left() {
    perform.stop()
    Speaker.hush()
  }

  remember_once_begun.stop()
}

// Silences the mirror and takes its exchange off the page, as a key that's struck does, or a change
// to the phrases that it shows. Again can still play a reply that had begun.
pub fn clear() {
  claim @latest is none
  claim if old perform.running { Speaker.hush called }

  stop()
  @latest = none
  stage.clear_picks()
}

// `from` is 0 to sound the call too, or else the start of the reply.
pub action perform(performance: Performance, from: Int) {
  restart if running

  exchange = performance.exchange
  @latest = performance
  stage.clear_picks()
  playhead.move_to(from)
  var last_start = from
  if from < exchange.answer_start {
    await sound(exchange.call, :player, from)
    last_start = exchange.call.last()?.start else from
  }

  if performance.ago is none { remember_once_begun(exchange) }
  await sound(exchange.answer, :mirror, last_start)
  await playhead.wait_until(exchange.end)
  playhead.move_to(exchange.end)
}

// A reply counts once its first note begins, which is a little after the speaker is given it.
action remember_once_begun(exchange: Exchange) {
  restart if running

  await playhead.wait_until(exchange.answer_start)
  repeats.remember(exchange)
}

// The first cue's gap is counted from `after`.
fn sound(cues: List<Cue>, voice: Voice, after: Int) {
  // The speaker gets each cue once, in order, and nothing else.
  claim before Speaker.play(heard_as, pitch, _, gap, hold) {
    heard_as == voice
      and cues.get(Speaker.play.calls.size) is some(cue)
      and pitch == cue.pitch
      and gap == cue.start - (cues.get(Speaker.play.calls.size - 1)?.start else after)
      and hold == cue.end - cue.start
  }

  claim if succeeds { Speaker.play.calls.size == cues.size }

  for i, cue in cues {
    await playhead.wait_until(cue.start - lookahead)
    gap = cue.start - if i == 0 { after } else { cues[i - 1].start }
    Speaker.play(voice, cue.pitch, playhead.delay_until(cue.start), gap, cue.end - cue.start)
  }
}

task move_playhead {
  run while perform.running

  loop {
    _ = await Window.next_frame()
    playhead.advance()
  }
}

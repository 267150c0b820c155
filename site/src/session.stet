// What the player is doing at the keyboard. Each `at` is the time stamp of the event by which she
// did it, since on a busy page the handler runs much later.
import browser
import ./library
import ./mirror
import ./notes { Note, Phrase, Pitch }
import ./playback
import ./recording { Grip, Take }
import ./repeats
import ./settings
import ./speaker { Speaker }
import ./steps { steps_of }
import ./timeline

// A key that she pressed while the page was busy reaches it within this many milliseconds after.
const catch_up = 100
const most_catch_ups = 3

// A timer may be this many milliseconds late on a page that isn't busy.
const usual_lateness = 20

var current = Take()

// The time of the latest frame, up to which a held note is drawn.
var drawn_at = 0

live held = @current.held_keys()
pub live keys_down = @held + playback.replayed_keys
pub live is_recording = not @current.is_empty()
pub live recorded = timeline.cues(@current.notes(@drawn_at), 0)

// A pointer that slides to another key lets go of the one that it had.
pub fn press(grip: Grip, pitch: Pitch, at: F64) {
  if @current.key_held_by(grip) == pitch { return }
  release(grip, at)
  was_down = @held.has(pitch)
  @current.press(grip, pitch, millis(at))
  if was_down { return }

  wait_for_pause.stop()
  playback.clear()
  Speaker.press(pitch)
}

pub fn release(grip: Grip, at: F64) {
  pitch = @current.key_held_by(grip) else return
  @current.release(grip, millis(at), settings.pause)
  if @held.has(pitch) { return }
  Speaker.release(pitch)
  if @held.is_empty() { wait_for_pause() }
}

pub fn release_all(at: F64) {
  for grip in @current.grips() { release(grip, at) }
}

// This is the clock that stamps events.
pub fn now() -> F64 { window.performance.now() }

fn millis(time: F64) -> Int {
  time.round().to_int() else panic("a time stamp is a finite number")
}

action wait_for_pause() {
  restart if running

  pause = settings.pause
  await sleep(Duration.from_ms(pause - catch_up))
  await let_keys_catch_up()
  (notes, number) = end_phrase()
  mirror.answer(notes, number, pause)
}

// After a stall, a timer may run before the keys that she pressed during it. So a pause ends with a
// wait that wasn't held up. A browser may slow every timer, and then the mirror still has to
// answer.
fn let_keys_catch_up() {
  for _ in 0..most_catch_ups {
    began = now()
    await sleep(Duration.from_ms(catch_up))
    if millis(now() - began) <= catch_up + usual_lateness { return }
  }
}

pub fn replay(phrase: Phrase, at: F64) {
  // Keeping her own phrase may change this one's number, but not its place.
  place = library.phrases.find_where(it => it.number == phrase.number) else return
  cut_phrase_short(at)
  mirror.replay(library.phrases[place])
}

pub fn hear_again(at: F64) {
  if not repeats.has_any { return }
  cut_phrase_short(at)
  repeats.play_next()
}

// Ends her phrase with no reply, and silences the mirror.
pub fn stop_everything(at: F64) {
  cut_phrase_short(at)
  playback.stop()
}

// Whatever she's in the middle of playing is kept, though it gets no reply.
pub fn cut_phrase_short(at: F64) {
  release_all(at)
  wait_for_pause.stop()
  _ = end_phrase()
}

// Whatever she's in the middle of playing is neither kept nor answered.
pub fn drop_phrase() {
  release_all(now())
  wait_for_pause.stop()
  _ = finish_take()
}

// Returns the last phrase's notes, and its number if it's kept. A lone note or chord has no next
// step for the mirror to borrow, so that's answered but not kept.
fn end_phrase() -> (List<Note>, Int?) {
  phrases = finish_take().phrases(millis(now()))
  var number: Int? = none
  for notes in phrases {
    number = if steps_of(notes).size > 1 { library.keep(notes) } else { none }
  }

  (phrases.last() else [], number)
}

// Starts afresh, and returns what she had played.
fn finish_take() -> Take {
  // A key that was still down would never be let go.
  tested claim result.grips().is_empty()

  replace(edit @current, Take())
}

task grow_held_notes {
  run while not @held.is_empty()

  loop {
    @drawn_at = millis(now())
    _ = await Window.next_frame()
  }
}

// What the player is doing at the keyboard.
import ./library
import ./mirror
import ./notes { Note, Phrase, Pitch }
import ./recording { Take }
import ./settings
import ./speaker { Speaker }
import ./steps { steps_of }
import ./timeline

// What holds a key down: one of the computer's keys, or a finger or the mouse.
pub type Grip = typed(code: Text) | pointer(id: Int)

var grips = Map<Grip, Pitch>()

var current = Take()
var opened_at = Clock.monotonic()

// The time of the latest frame, up to which a held note is drawn.
var drawn_at = 0

live held = @grips.values()
pub live keys_down = @held + mirror.replayed_keys
pub live is_recording = not @current.is_empty()
pub live recorded = timeline.cues(@current.notes(@drawn_at), 0)

// A pointer that slides to another key lets go of the one that it had.
pub fn press(grip: Grip, pitch: Pitch) {
  if @grips.get(grip) == pitch { return }
  release(grip)
  was_down = @held.has(pitch)
  @grips[grip] = pitch
  if was_down { return }

  // The time is noted first, since the speaker takes a moment to start for its first note.
  @current.press(pitch, now())
  wait_for_pause.stop()
  mirror.forget()
  Speaker.press(pitch)
}

pub fn release(grip: Grip) {
  pitch = @grips.swap_remove(grip) else return
  if @held.has(pitch) { return }
  Speaker.release(pitch)
  @current.release(pitch, now())
  if @grips.is_empty() and @is_recording { wait_for_pause() }
}

pub fn release_all() {
  for grip in @grips.keys() { release(grip) }
}

fn now() -> Int { (Clock.monotonic() - @opened_at).ms() }

action wait_for_pause() {
  restart if running

  pause = settings.pause
  await sleep(Duration.from_ms(pause))
  (notes, number) = end_phrase()
  mirror.answer(notes, number, pause)
}

pub fn replay(phrase: Phrase) {
  // Keeping her own phrase may change this one's number, but not its place.
  place = library.phrases.find_where(it => it.number == phrase.number) else return
  release_all()
  cut_phrase_short()
  mirror.replay(library.phrases[place])
}

pub fn hear_again() {
  if not mirror.can_repeat { return }
  release_all()
  cut_phrase_short()
  mirror.repeat()
}

// Whatever she's in the middle of playing is kept, though it gets no reply.
fn cut_phrase_short() {
  wait_for_pause.stop()
  _ = end_phrase()
}

// Whatever she's in the middle of playing is neither kept nor answered.
pub fn drop_phrase() {
  release_all()
  wait_for_pause.stop()
  @current = Take()
}

// Returns the phrase's notes, and its number if it's kept. A lone note or chord has no next step
// for the mirror to borrow, so that's answered but not kept.
fn end_phrase() -> (List<Note>, Int?) {
  notes = @current.notes(now())
  @current = Take()
  number: Int? = if steps_of(notes).size > 1 { library.keep(notes) } else { none }
  (notes, number)
}

task grow_held_notes {
  run while not @grips.is_empty()

  loop {
    @drawn_at = now()
    _ = await Window.next_frame()
  }
}

// A key that's let go in another window is never reported.
task release_on_leaving {
  loop {
    await Window.wait_for(["blur"])
    release_all()
  }
}

// A page that's hidden may be closed or discarded before her pause is over.
task keep_on_leaving {
  loop {
    await Window.wait_for(["visibilitychange", "pagehide"])
    cut_phrase_short()
  }
}

// The clock that the mirror performs by. Times are in milliseconds since the call began.
//
// A note that's late is never hurried. All that's left is put off instead, by whichever of these
// three can tell what has happened:
// - The page was busy, and the sound card went on. `delay_until` finds that a note is overdue, and
//   sets this clock back to it.
// - The page was frozen, and so was the sound card. `stand_still_while_frozen` stops this clock for
//   as long, so that the picture stays with the sound.
// - The sound card stood still, and the page wasn't told. This clock goes on, so `schedule`, in
//   synth.stet, keeps each gap on the sound card's own. Only then is the sound behind the picture.
import browser

// How far the page has drawn. Between frames, that's a little behind the clock.
pub var position = 0

var began_at = Clock.monotonic()
var frozen_at = Clock.monotonic()

fn now() -> Int { (Clock.monotonic() - @began_at).ms() }

pub fn move_to(time: Int) {
  @position = time
  @began_at = Clock.monotonic() - Duration.from_ms(time)
}

pub fn advance() { @position = now() }

pub fn wait_until(time: Int) {
  while now() < time { await sleep(Duration.from_ms(time - now())) }
}

// If that time has gone by, it becomes the present.
pub fn delay_until(time: Int) -> Int {
  left = time - now()
  if left >= 0 { return left }
  @began_at += Duration.from_ms(-left)
  0
}

// A browser freezes a page that she has left for another, and may freeze a hidden tab.
task stand_still_while_frozen {
  document.on("freeze", _ => @frozen_at = Clock.monotonic())
  document.on("resume", _ => @began_at += Clock.monotonic() - @frozen_at)
}

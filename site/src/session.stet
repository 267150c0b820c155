// What the player is doing at the keyboard.
import ./notes { Pitch }
import ./speaker { Speaker }

// What holds a key down: one of the computer's keys, or a finger or the mouse.
pub type Grip = typed(code: Text) | pointer(id: Int)

var grips = Map<Grip, Pitch>()

pub live held = @grips.values()

// A pointer that slides to another key lets go of the one that it had.
pub fn press(grip: Grip, pitch: Pitch) {
  if @grips.get(grip) == pitch { return }
  release(grip)
  was_down = @held.has(pitch)
  @grips[grip] = pitch
  if not was_down { Speaker.press(pitch) }
}

pub fn release(grip: Grip) {
  pitch = @grips.swap_remove(grip) else return
  if not @held.has(pitch) { Speaker.release(pitch) }
}

// A key that's let go in another window is never reported.
task release_on_leaving {
  loop {
    await Window.wait_for(["blur"])
    for grip in @grips.keys() { release(grip) }
  }
}

// What the shelf and the loom both need to know, so that threads meet and match their sources.
import ./colors
import ./library
import ./playback
import ./shelving

// This is the page's max-width in style.css.
const widest = 1400

// The style sheets squeeze the loom in a window that's no taller than this.
const short_window = 500

pub var width = measure()
var height = Window.size().1

// The sources whose markers she has pressed, from the latest back. They go with their reply.
var picked = List<Int>()

pub live is_short = @height <= short_window

pub live shelf = shelving.arrange(library.phrases, @wanted, @sources, @width)
pub live has_markers = not @shelf.markers.is_empty()

live wanted = @picked + (playback.shown?.numbers_by_need(playback.sounded.size) else [])
live sources = playback.sounded.map(it => it.source)

// All of the reply counts, so that no color changes while it plays.
live hues = colors.hues_for(playback.shown?.reply.notes.map(it => it.source) else [])

pub fn hue(number: Int) -> Int { @hues.get(number) else colors.usual_hue(number) }

pub fn pick(source: Int) { @picked.insert(0, source) }
pub fn clear_picks() { @picked.clear() }

fn measure() -> Int { min(Window.size().0, widest) }

task follow_window {
  loop {
    await Window.wait_for(["resize"])
    @width = measure()
    @height = Window.size().1
  }
}

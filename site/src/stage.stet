// What the shelf and the loom both need to know, so that threads meet their sources.
import ./library
import ./mirror
import ./shelving

// This is the page's max-width in style.css.
const widest = 1400

pub var width = measure()

pub live shelf = shelving.arrange(library.phrases, @wanted, @sources, @width)
pub live has_markers = not @shelf.markers.is_empty()

live wanted = mirror.picked + (mirror.latest?.numbers_by_need(mirror.sounded.size) else [])
live sources = mirror.sounded.map(it => it.source)

fn measure() -> Int { min(Window.size().0, widest) }

task follow_window {
  loop {
    await Window.wait_for(["resize"])
    @width = measure()
  }
}

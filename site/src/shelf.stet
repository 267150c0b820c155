// The row of phrases along the top, and the markers of the sources that have no room in it.
import ./card { Card }
import ./library
import ./shelving { Marker }
import ./stage
import ./welcome

pub view Shelf() {
  <section class="shelf" class.marked={stage.has_markers} aria-label="Your phrases" tabindex="-1">
    for phrase in stage.shelf.phrases {
      <div style.width="{stage.shelf.slot}%"><Card phrase={phrase} is_shelved={true}/></div>
    }
    if stage.has_markers {
      <div class="markers">
        for marker in stage.shelf.markers { <MarkerButton marker={marker}/> }
      </div>
    }
    if library.phrases.is_empty() and not welcome.is_inviting {
      <p>"The phrases that you play will gather here."</p>
    }
  </section>
}

view MarkerButton(marker: Marker) {
  <button
    class="plain marker"
    aria-label="Show phrase {marker.number}"
    data-tip="Show phrase {marker.number}"
    style.width="{stage.shelf.marker_slot}%"
    style.--margin="{stage.shelf.margin_pixels}px"
    style.--hue={stage.hue(marker.number)}
    on.click={
      stage.pick(marker.number)
      Window.focus_match(".shelf [aria-label='Play phrase {marker.number}']", 0)
    }
  >
    if marker.shows_number { <span>"{marker.number}"</span> }
  </button>
}

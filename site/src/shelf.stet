// The row of phrases along the top.
import ./card { Card }
import ./library
import ./stage
import ./welcome

pub view Shelf() {
  <section class="shelf" aria-label="Your phrases" tabindex="-1">
    for phrase in stage.shelf.phrases {
      <div style.width="{stage.shelf.slot}%"><Card phrase={phrase}/></div>
    }
    if library.phrases.is_empty() and not welcome.is_inviting {
      <p>"The phrases that you play will gather here."</p>
    }
  </section>
}

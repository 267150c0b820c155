// A dialog with every kept phrase, including those that don't fit on the shelf.
import widgets/dialog
import ./card { Card }
import ./library

action erase_all() {
  skip if running

  detail = "The mirror will forget all that you've played. This can't be undone."
  if await dialog.confirm(
    "Erase every phrase?",
    detail: detail,
    accept: "Erase them",
    is_destructive: true,
  ) {
    library.erase_all()
  }
}

pub view Collection(on.close) {
  <dialog.Dialog class="collection" aria-label="All your phrases" on.close={on.close()}>
    <h2>"All your phrases"</h2>
    <div class="cards" tabindex="-1" autofocus>
      for phrase in library.phrases { <Card phrase={phrase} on.play={on.close()}/> }
    </div>
    if library.phrases.is_empty() {
      <p class="muted">"There are none. Play a few notes, and then pause."</p>
    }
    <footer>
      <button class="danger" disabled={not library.can_erase_all} on.click={erase_all()}>
        "Erase all"
      </button>
      <button on.click={on.close()}>"Close"</button>
    </footer>
  </dialog.Dialog>
}

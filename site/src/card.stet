// A kept phrase, with its picture and its buttons.
import icons { Icon }
import widgets/toasts
import ./library
import ./notes { Phrase, pitch_name }
import ./roll
import ./session

action erase(phrase: Phrase) {
  overlap if running

  library.erase(phrase.number)
  if await toasts.show_with_button("Phrase {phrase.number} is erased.", "Undo", duration: 6s) {
    library.restore(phrase)
  }
}

pub view Card(phrase: Phrase) {
  live dashes = roll.dashes(phrase.notes)
  live names = phrase.notes.map(note => pitch_name(note.pitch)).join(" ")

  <article class="phrase" aria-label="Phrase {phrase.number}" style.--hue={roll.hue(phrase.number)}>
    <div class="buttons">
      <button
        class="plain listen"
        aria-label="Play phrase {phrase.number}"
        data-tip="Hear it, and a reply"
        on.click={session.replay(phrase)}
      >
        "{phrase.number}" <Icon name={icons.play}/>
      </button>
      <button
        class="plain favor"
        aria-label="Favor phrase {phrase.number}"
        aria-pressed={phrase.is_favored}
        data-tip="Favor it when matches tie"
        on.click={library.set_favored(phrase.number, not phrase.is_favored)}
      >
        <Icon name={icons.star}/>
      </button>
      // The next card slides under the pointer, where the second half of a double click would hit
      // it.
      <button
        class="plain"
        aria-label="Erase phrase {phrase.number}"
        data-tip="Erase it"
        on.click={if event.click_count <= 1 { erase(phrase) }}
      >
        <Icon name={icons.x}/>
      </button>
    </div>
    <svg
      class="roll"
      viewBox="0 0 100 100"
      preserveAspectRatio="none"
      role="img"
      aria-label={@names}
    >
      for i, dash in @dashes key i {
        <line class="dash" x1={dash.left} x2={dash.right} y1={dash.y} y2={dash.y}/>
      }
    </svg>
  </article>
}

// A kept phrase, with its picture and its buttons.
import icons { Icon }
import ./library
import ./notes { Phrase, pitch_name }
import ./playback
import ./roll
import ./session
import ./stage
import ./steps { steps_of }

// The match by which the mirror recognized the call, once its reply has begun.
live opening = playback.sounded.first()

fn matched_places(phrase: Phrase) -> List<Int> {
  first = @opening else return []
  if first.source != phrase.number { return [] }
  first.found.places_in(phrase.notes, steps_of(phrase.notes)[..first.found.next])
}

pub view Card(phrase: Phrase, is_shelved: Bool = false, on.play) {
  live dashes = roll.dashes(phrase.notes)
  live matched = matched_places(phrase)
  live lent = playback.sounded.filter(it => it.source == phrase.number).map(it => it.place)
  live is_lending = playback.is_playing and playback.sounded.last()?.source == phrase.number
  live names = phrase.notes.map(note => pitch_name(note.pitch)).join(" ")

  <article
    class="phrase"
    class.lending={@is_lending}
    aria-label="Phrase {phrase.number}"
    style.--hue={stage.hue(phrase.number)}
  >
    <div class="buttons">
      <button
        class="plain listen"
        aria-label="Play phrase {phrase.number}"
        data-tip="Hear it, and a reply"
        on.click={
          session.replay(phrase, event.time_stamp)
          on.play()
        }
      >
        "{phrase.number}" <Icon name={icons.play}/>
      </button>
      <button
        class="plain favor"
        aria-label="Favor phrase {phrase.number}"
        aria-pressed={phrase.is_favored}
        data-tip="Favor it when matches tie"
        on.click={library.set_favored(phrase.number, not phrase.is_favored)}
      >
        <Icon name={icons.star}/>
      </button>
      <button
        class="plain"
        aria-label="Erase phrase {phrase.number}"
        data-tip="Erase it"
        on.click={library.erase(phrase)}
      >
        <Icon name={icons.x}/>
      </button>
    </div>
    <svg
      class="roll"
      viewBox="0 0 100 100"
      preserveAspectRatio="none"
      role="img"
      aria-label={@names}
    >
      for i, dash in @dashes key i {
        if @matched.has(i) {
          <line class="matched" x1={dash.left} x2={dash.right} y1={dash.y} y2={dash.y}/>
        }
        if @lent.has(i) {
          way_out = if is_shelved {
            stage.shelf.way_out(phrase.number, dash.left)
          } else {
            dash.left
          }
          <line class="thread" x1={dash.left} x2={way_out} y1={dash.y} y2="100"/>
        }
        <line
          class="dash"
          class.lent={@lent.has(i)}
          x1={dash.left}
          x2={dash.right}
          y1={dash.y}
          y2={dash.y}
        />
      }
    </svg>
  </article>
}

// The words that explain the page: an invitation for a newcomer, and a dialog with the details.
import icons { Icon }
import widgets/dialog
import ./library
import ./playback
import ./samples
import ./session

pub live is_inviting =
  library.phrases.is_empty() and not session.is_recording and playback.shown is none

fn demonstrate(at: F64) {
  for notes in samples.all { _ = library.keep(notes) }
  session.replay(library.phrases.last() else return, at)
}

pub view Invitation() {
  <div class="invitation">
    <h2>"Improvise, and your reflection plays on."</h2>
    <p>
      "Tap the keys, or type their letters. When you pause, the mirror carries on in your style, and shows which of your phrases it borrowed."
    </p>
    <button on.click={demonstrate(event.time_stamp)}>
      <Icon name={icons.play}/>"Show me, with four sample phrases"
    </button>
  </div>
}

pub view Help(on.close) {
  <dialog.Dialog class="help" aria-label="How it works" on.close={on.close()}>
    // Otherwise Close would get the focus, and a small screen would scroll down to it.
    <h2 tabindex="-1" autofocus>"How it works"</h2>
    <dl>
      <dt>"Play, and pause."</dt>
      <dd>
        "What you played is kept as a phrase, in this browser only. A lone note or chord gets an answer, but isn't kept."
      </dd>
      <dt>"A chord counts as one."</dt>
      <dd>
        "A phrase is a series of steps, each a note or a chord. Keys make a chord if they land within 60 ms and are held together, in any order. The mirror borrows chords whole."
      </dd>
      <dt>"The mirror carries on."</dt>
      <dd>
        "It finds the longest ending of your phrase that it has heard you go on from, and plays what came next. It does the same for each step after that, going by the steps that it keeps in mind. If not even the last step matches, it follows that step's top note, or else stops. A dot on a key means that playing it alone gets a reply."
      </dd>
      <dt>"Follow the threads."</dt>
      <dd>
        "Each runs from a note of the reply to the note of yours that it borrowed. If that phrase has no room for a card, it has a marker, which you can press to get one. The mirror invents nothing, so every step that it takes is one that you took first."
      </dd>
      <dt>"Hear it again."</dt>
      <dd>
        "Again, or Backspace, plays the last reply just as it was. Press it during a repeat to go further back, through the last five. They last until you reload, or erase a phrase that they came from."
      </dd>
      <dt>"Steer it."</dt>
      <dd>
        "Star a phrase, and it's four times as likely when matches are equally long. Erase one, and it's as if you had never played it. To interrupt, just play, or press Esc."
      </dd>
    </dl>
    <footer><button class="primary" on.click={on.close()}>"Close"</button></footer>
  </dialog.Dialog>
}

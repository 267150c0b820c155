import icons { Icon }
import widgets/dialog
import widgets/toasts
import widgets/tooltips
import ./collection { Collection }
import ./history
import ./input
import ./keyboard { Keyboard }
import ./library
import ./loom { Loom }
import ./memory
import ./mirror
import ./playback
import ./reflection { Reflection }
import ./settings
import ./shelf { Shelf }
import ./speaker { Speaker }
import ./status { Status }
import ./synth { Synth }
import ./welcome { Help }

with Speaker = Synth {}

// Nothing else may play a timed note, so the claims of `playback.sound` cover them all.
claim never uses Speaker.play except [playback.sound]

// However a phrase comes to be erased, the reply that may have borrowed from it goes first.
claim before memory.Memory.erase(_, _) { playback.clear called }

// All that's played is an exchange that has just been composed, or the very notes of a remembered
// reply without its call.
claim before playback.sound(cues, voice, _) {
  (any mirror.prepare returned composed { cues == composed.call or cues == composed.answer })
    or any history.History.recall returned some(recalled) {
      voice == :mirror and cues == recalled.answer
    }
}

// Only a reply that has just been composed is remembered, so a repeat never counts as a new one.
claim before history.History.add(_, exchange, _) {
  any mirror.prepare returned composed { composed == exchange }
}

view Page() {
  var shows_collection = false
  var shows_help = false

  <main class="dark" on.keydown={input.key_down(event)} on.keyup={input.key_up(event)}>
    <header>
      <h1>"The Mirror Plays On"</h1>
      <button class="ghost small" on.click={@shows_collection = true}>
        <Icon name={icons.layout_grid}/>
        {library.phrases.size.with_noun("phrase", "phrases")}
      </button>
      <button
        class="ghost small icon"
        aria-label="How it works"
        data-tip="How it works"
        on.click={@shows_help = true}
      >
        <Icon name={icons.circle_question_mark}/>
      </button>
    </header>
    <Shelf/>
    <Loom/>
    <Status/>
    <div class="desk">
      <div class="instrument">
        <Reflection/>
        <Keyboard/>
      </div>
      <settings.PauseChoice/>
      <settings.ReachChoice/>
    </div>
    if @shows_collection { <Collection on.close={@shows_collection = false}/> }
    if @shows_help { <Help on.close={@shows_help = false}/> }
    <dialog.ConfirmDialog/>
    <toasts.ToastList/>
    <tooltips.Tooltips/>
  </main>
}

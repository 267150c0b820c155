import widgets/toasts
import widgets/tooltips
import ./keyboard { Keyboard }
import ./loom { Loom }
import ./mirror
import ./reflection { Reflection }
import ./settings
import ./shelf { Shelf }
import ./status { Status }
import ./speaker { Speaker }
import ./synth { Synth }

with Speaker = Synth {}

view Page() {
  <main
    class="dark"
    on.keydown={if event.key == "Escape" { mirror.interrupt() } else { keyboard.key_down(event) }}
    on.keyup={keyboard.key_up(event)}
  >
    <header><h1>"The Mirror Plays On"</h1></header>
    <Shelf/>
    <Loom/>
    <Status/>
    <div class="desk">
      <div class="instrument">
        <Reflection/>
        <Keyboard/>
      </div>
      <settings.PauseChoice/>
      <settings.ReachChoice/>
    </div>
    <toasts.ToastList/>
    <tooltips.Tooltips/>
  </main>
}

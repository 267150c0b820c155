import widgets/toasts
import widgets/tooltips
import ./keyboard { Keyboard }
import ./shelf { Shelf }
import ./speaker { Speaker }
import ./synth { Synth }

with Speaker = Synth {}

view Page() {
  <main class="dark" on.keydown={keyboard.key_down(event)} on.keyup={keyboard.key_up(event)}>
    <header><h1>"The Mirror Plays On"</h1></header>
    <Shelf/>
    <Keyboard/>
    <toasts.ToastList/>
    <tooltips.Tooltips/>
  </main>
}

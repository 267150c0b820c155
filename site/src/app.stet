import ./keyboard { Keyboard }
import ./speaker { Speaker }
import ./synth { Synth }

with Speaker = Synth {}

view Page() {
  <main class="dark" on.keydown={keyboard.key_down(event)} on.keyup={keyboard.key_up(event)}>
    <header><h1>"The Mirror Plays On"</h1></header>
    <Keyboard/>
  </main>
}

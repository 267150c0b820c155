// The player's two choices, which are saved in this browser.
import json { Json }
import storage
import ./reply { Reach }

// How long a silence the mirror takes as its turn.
table Patience | millis: Int | label: Str {
  eager        | 700         | "0.7 s"
  steady       | 1200        | "1.2 s"
  patient      | 2500        | "2.5 s"
}

Patience is Json

data Choices is Json { patience: Patience = :steady, reach: Reach = :three }

live saved = storage.slot("settings", Choices {})

pub live pause = @saved.value.patience.millis
pub live reach = @saved.value.reach

table reach_label(reach: Reach) -> Str {
  :two        => "2"
  :three      => "3"
  :five       => "5"
  :everything => "All"
}

table reach_hint(reach: Reach) -> Str {
  :two        => "It splices wherever your phrases share 2 notes."
  :three      => "It splices wherever your phrases share 3 notes."
  :five       => "It splices wherever your phrases share 5 notes."
  :everything => "It quotes you at length, and splices as a phrase runs out."
}

pub view PauseChoice() {
  <div class="choice">
    <span id="pause-label">"Pause before it answers"</span>
    <div class="segmented" role="group" aria-labelledby="pause-label">
      for patience in Patience.all {
        <button
          aria-pressed={patience == @saved.value.patience}
          on.click={@saved.change(it => it.patience = patience)}
        >
          {patience.label}
        </button>
      }
    </div>
    <small>"A silence this long ends your phrase."</small>
  </div>
}

pub view ReachChoice() {
  <div class="choice">
    <span id="reach-label">"Notes it keeps in mind"</span>
    <div class="segmented" role="group" aria-labelledby="reach-label">
      for option in Reach.all {
        <button aria-pressed={option == @reach} on.click={@saved.change(it => it.reach = option)}>
          {reach_label(option)}
        </button>
      }
    </div>
    <small>"{reach_hint(@reach)} A chord counts as one."</small>
  </div>
}

// The mirror behind the keyboard. Its hands copy the player's, and go on by themselves in a reply.
import ./hands { Bend, Finger, Side, glass_height, key_depth, key_width }
import ./keys { Key }
import ./notes { pitch_name }
import ./playback
import ./playhead
import ./session
import ./stage

live played =
  playback.shown?.pitches_by(playhead.position) else session.recorded.map(cue => cue.pitch)

live held = session.keys_down + playback.replying_keys

// The forearm and the back of the left hand, around the middle of its knuckles.
const palm = "M -44 -220 C -40 -170 -36 -140 -42 -116 C -50 -88 -68 -56 -66 -16 C -40 14 30 18 61 -6 C 62 -26 66 -40 66 -60 C 66 -86 46 -100 42 -124 C 40 -150 46 -180 50 -220 Z"

pub view Reflection() {
  live source = if playback.is_playing { playback.sounded.last()?.source } else { none }

  <div class="glass" class.replying={@source is not none} style.--hue={stage.hue(@source else 0)}>
    <svg
      viewBox="0 0 {keys.width * key_width} {glass_height}"
      role="img"
      aria-label="Your reflection"
    >
      for it in keys.all if not it.is_black { <ReflectedKey piano_key={it}/> }
      for it in keys.all if it.is_black { <ReflectedKey piano_key={it}/> }
      for side in Side.all { <Hand side={side}/> }
    </svg>
  </div>
}

view ReflectedKey(piano_key: Key) {
  live depth = if piano_key.is_black { key_depth * keys.black_depth } else { key_depth }

  <rect
    class="reflected"
    class.black={piano_key.is_black}
    class.struck={@held.has(piano_key.pitch)}
    data-note={pitch_name(piano_key.pitch)}
    x={piano_key.left() * key_width + 2.0}
    y={glass_height - @depth}
    width={piano_key.width() * key_width - 4.0}
    height={@depth + 10.0}
    rx="9"
  />
}

// The parts are drawn twice, wider and then narrower, which leaves one outline round them all.
view Hand(side: Side) {
  live pose = hands.pose(side, @played, @held)

  <g class="hand" style.translate="{@pose.x}px {@pose.y}px" style.scale="{side.direction()} 1">
    <g class="rim">
      <path d={palm}/>
      for bend in @pose.bends { <Digit bend={bend} has_nail={false}/> }
    </g>
    <g class="skin">
      for bend in @pose.bends { <Digit bend={bend} has_nail={true}/> }
      <path d={palm}/>
      <path
        class="crease"
        d="M -48 -26 L -28 -84 M -20 -14 L -11 -86 M 11 -9 L 6 -88 M 43 -17 L 22 -86"
      />
    </g>
  </g>
}

view Digit(bend: Bend, has_nail: Bool) {
  live finger = bend.finger

  <g
    class="finger"
    class.pressing={bend.is_down}
    style.translate="{@finger.base_x}px {@finger.base_y}px"
    style.rotate="{bend.turn}deg"
    style.scale="1 {bend.stretch}"
  >
    <path d={outline(@finger)}/>
    if has_nail {
      <path
        class="crease"
        d="M -7 {@finger.length * 0.44} q 7 4 14 0 M -6 {@finger.length * 0.5} q 6 3 12 0"
      />
      <ellipse class="nail" cy={@finger.length - 6.0} rx={@finger.girth * 0.48} ry="10"/>
    }
  </g>
}

// A finger tapers from its knuckle to a round tip.
fn outline(finger: Finger) -> Text {
  (base, tip, length) = (finger.girth, finger.girth * 0.76, finger.length - 2.0)
  "M {-base} 0 A {base} {base} 0 0 1 {base} 0 Q {base} {length / 2.0} {tip} {length} A {tip} {tip} 0 0 1 {-tip} {length} Q {-base} {length / 2.0} {-base} 0 Z"
}

// The ribbon of the latest call and reply, with a thread from each borrowed note up to its source.
import ./exchange { Exchange, passage_starts }
import ./playback
import ./playhead
import ./ribbon { Ribbon }
import ./roll { Dash }
import ./session
import ./settings
import ./stage
import ./timeline { Cue }
import ./welcome { Invitation }

live call = playback.shown?.call else session.recorded
live time = if playback.shown is none { timeline.end_of(@call) } else { playhead.position }

// Leaving room for the pause keeps the ribbon from jumping when the reply begins.
live pause_end = playback.shown?.answer_start else (@time + settings.pause)
live scale = Ribbon.reaching(max(@time, @pause_end), stage.width)

pub view Loom() {
  <section class="loom" aria-label="The latest call and its reply">
    <svg viewBox="0 0 100 100" preserveAspectRatio="none" aria-hidden="true">
      if not welcome.is_inviting { <Staff/> }
      if playback.shown is some(exchange) { <Answer exchange={exchange}/> }
      for i, cue in @call key i {
        if cue.start <= @time {
          <DashLine class="called" dash={@scale.dash(cue, @time)}/>
        }
      }
    </svg>
    if playback.shown is some(exchange) { <Labels exchange={exchange}/> }
    if welcome.is_inviting { <Invitation/> }
  </section>
}

// These are the lines of the treble staff: E, G, B, D and F.
view Staff() {
  for pitch in [64, 67, 71, 74, 77] {
    <DashLine class="staff" dash={Dash { left: 0.0, right: 100.0, y: ribbon.y_of(pitch) }}/>
  }
}

view DashLine(dash: Dash, ...line) {
  <line x1={dash.left} x2={dash.right} y1={dash.y} y2={dash.y} .../>
}

view Answer(exchange: Exchange) {
  if playback.sounded.first() is some(opening) {
    <g style.--hue={stage.hue(opening.source)}>
      for i, cue in exchange.matched key i {
        <DashLine class="matched" dash={@scale.dash(cue, @time)}/>
      }
    </g>
  }

  for i, borrowed in playback.sounded key i {
    <Thread cue={exchange.answer[i]} source={borrowed.source} source_note={borrowed.place}/>
  }
}

view Thread(cue: Cue, source: Int, source_note: Int) {
  live dash = @scale.dash(cue, @time)
  live source_x = stage.shelf.x_of(source, source_note)

  <g style.--hue={stage.hue(source)} class.sounding={playback.is_playing and @time < cue.end}>
    if @source_x is some(x) and @dash.right >= 0.0 {
      <path class="thread" d={ribbon.thread(x, @dash, stage.has_markers, stage.is_short)}/>
    }
    <DashLine class="borrowed" dash={@dash}/>
  </g>
}

// A passage is labeled with its phrase's number, for those who can't tell the colors apart.
view Labels(exchange: Exchange) {
  live passages = passage_starts(playback.sounded)
    .map(i => (exchange.answer[i].start, exchange.reply.notes[i].source))

  for i, label in @scale.labels(@passages, stage.width) key i {
    (left, width) = (label.left, label.width)
    match label.source {
      none => <span class="label you" style.left="{left}%" style.width="{width}%">"you"</span>
      some(source) => {
        <span
          class="label source"
          style.left="{left}%"
          style.width="{width}%"
          style.--hue={stage.hue(source)}
        >
          "{source}"
        </span>
      }
    }
  }
}

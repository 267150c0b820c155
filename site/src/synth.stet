// Makes the sound with Web Audio. Each note is one sine wave that bends the frequency of another,
// less and less as it fades, which is how the electric pianos of the 1980s were made.
import browser
import random
import ./notes { Pitch, hertz }
import ./speaker { Speaker, Voice }

// The player has a warm electric piano. Her reflection is glassier, and further away.
data Timbre { overtone: F64, brightness: F64, attack: F64, echo: F64, pan: F64 }

table timbre_of(voice: Voice) -> Timbre {
  :player => Timbre { overtone: 1.0, brightness: 1.7, attack: 0.004, echo: 0.18, pan: -0.15 }
  :mirror => Timbre { overtone: 4.0, brightness: 1.1, attack: 0.012, echo: 0.55, pan: 0.15 }
}

const loudness = 0.22
const echo_seconds = 2.2

// However briefly a key is tapped, its note sounds for this long.
const shortest_seconds = 0.09

// A note goes on dying away for this long after it's let go.
const tail_seconds = 0.8

data Room { context: AudioContext, direct: AudioNode, echo: AudioNode }
data Tone { waves: List<OscillatorNode>, damper: GainNode, start: F64 }
data Scheduled { tone: Tone, end: F64 }

var opened_room: Room? = none
var held = Map<Pitch, Tone>()
var scheduled = List<Scheduled>()

pub data Synth {}

pub Synth is Speaker {
  fn press(self, pitch: Pitch) { hold_down(pitch) }
  fn release(self, pitch: Pitch) { let_go(pitch) }

  fn play(self, voice: Voice, pitch: Pitch, delay: Int, gap: Int, hold: Int) {
    schedule(voice, pitch, delay, gap, hold)
  }

  fn has_notes_left(self) -> Bool { is_any_unfinished() }
  fn hush(self) { cut_scheduled() }
}

fn hold_down(pitch: Pitch) {
  room = open_room() else return
  @held[pitch] = room.strike(:player, pitch, room.context.current_time)
}

fn let_go(pitch: Pitch) {
  tone = @held.swap_remove(pitch) else return

  // Opening the room here too wakes it on a phone, where only lifting a finger allows sound.
  room = open_room() else return
  tone.damp(max(room.context.current_time, tone.start + shortest_seconds))
}

// `soonest` keeps the gap if the sound card has stood still. playhead.stet tells how that fits with
// the other ways in which a note is put off.
fn schedule(voice: Voice, pitch: Pitch, delay: Int, gap: Int, hold: Int) {
  room = open_room() else return
  now = room.context.current_time
  soonest = @scheduled.last().map(it => it.tone.start + F64(gap) / 1000.0) else now
  tone = room.strike(voice, pitch, max(now + F64(delay) / 1000.0, soonest))
  end = tone.start + max(F64(hold) / 1000.0, shortest_seconds)
  tone.damp(end)
  @scheduled.retain(it => it.end + tail_seconds > now)
  @scheduled.push(Scheduled { tone, end })
}

fn is_any_unfinished() -> Bool {
  @scheduled.any(it => it.end > it.tone.damper.context.current_time)
}

fn cut_scheduled() {
  claim if succeeds { Tone.cut.calls.size == old @scheduled.size }

  for it in @scheduled { it.tone.cut() }
  @scheduled.clear()
}

// A browser allows sound only after a key press or a click, so the room is made for the first note.
fn open_room() -> Room? {
  if @opened_room is none and window.supports("AudioContext") { @opened_room = Room() }
  room = try @opened_room
  if room.context.state != :running { wake(room.context) }
  room
}

action wake(context: AudioContext) {
  overlap if running

  await context.resume() catch _ {}
}

fn Room.new() -> Room {
  context = AudioContext(latency_hint: :interactive)

  // A reply can strike dozens of notes at once. The limiter holds those down, but it also turns
  // everything up, which the trim takes back.
  limiter = DynamicsCompressorNode(context, threshold: -9, knee: 6, ratio: 20, attack: 0)
  trim = GainNode(context, gain: 0.7)
  limiter.connect(trim)
  trim.connect(context.destination)

  // Bending a wave by its own frequency leaves a steady offset, which would thump in a speaker.
  direct = BiquadFilterNode(context, type: :highpass, frequency: 110)
  direct.connect(limiter)
  echo = ConvolverNode(context, buffer: fading_noise(context))
  echo.connect(direct)
  Room { context, direct, echo }
}

// A hall's answer to a clap is close to noise that dies away.
fn fading_noise(context: AudioContext) -> AudioBuffer {
  length = (context.sample_rate * echo_seconds).to_int_clamped(1, 1_000_000)
  buffer = AudioBuffer(length: length, number_of_channels: 2, sample_rate: context.sample_rate)
  var rng = random.new(1)
  for channel in 0..2 {
    samples = List.filled_by(length, i => {
      left = 1.0 - F64(i) / F64(length)
      F32((rng.float() * 2.0 - 1.0) * left * left * left)
    })

    buffer.copy_to_channel(Float32Array(samples), channel)
  }

  buffer
}

fn Room.strike(self, voice: Voice, pitch: Pitch, start: F64) -> Tone {
  timbre = timbre_of(voice)
  frequency = hertz(pitch)
  carrier = OscillatorNode(@context, frequency: frequency)
  bender = OscillatorNode(@context, frequency: frequency * timbre.overtone)

  bend = GainNode(@context)
  depth = frequency * timbre.overtone * timbre.brightness
  bend.gain.set_value_at_time(depth, start)
  bend.gain.set_target_at_time(depth * 0.15, start, 0.18)
  bender.connect(bend)
  bend.connect(carrier.frequency)

  swell = GainNode(@context, gain: 0)
  swell.gain.set_value_at_time(0, start)
  swell.gain.linear_ramp_to_value_at_time(loudness, start + timbre.attack)
  swell.gain.set_target_at_time(0, start + timbre.attack, 1.1)
  damper = GainNode(@context)
  carrier.connect(swell)
  swell.connect(damper)
  @place(damper, timbre)

  carrier.start(start)
  bender.start(start)
  Tone { waves: [carrier, bender], damper, start }
}

fn Room.place(self, sound: AudioNode, timbre: Timbre) {
  panner = StereoPannerNode(@context, pan: timbre.pan)
  send = GainNode(@context, gain: timbre.echo)
  sound.connect(panner)
  panner.connect(@direct)
  panner.connect(send)
  send.connect(@echo)
}

fn Tone.damp(self, at: F64) {
  @damper.gain.set_target_at_time(0, at, 0.09)
  for wave in @waves { wave.stop(at + tail_seconds) }
}

// This is as quick as it can be without a click.
fn Tone.cut(self) {
  now = @damper.context.current_time
  if @start > now { return @damper.disconnect() }

  // A gentler fade that's still to come would take over from this one.
  @damper.gain.cancel_scheduled_values(now)
  @damper.gain.set_target_at_time(0, now, 0.015)
}

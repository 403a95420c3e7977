// Plays ticks through the browser's Web Audio.
import browser
import ../rules/arm { step_seconds }
import ../rules/rig { Tick }
import ./playback { Cue, Frame, Speaker }
import ./schedule { Schedule }
import ./voices { Voice }

// The limiter lets the sharp start of twelve clockwork ticks past full scale.
const headroom_gain = 0.75

// `strokes` has a buffer for each voice.
data Output {
  context: AudioContext,
  volume: GainNode,
  limiter: DynamicsCompressorNode,
  headroom: GainNode,
  strokes: List<AudioBuffer>,
}

var output: Output? = none
var schedule = Schedule()
pub var is_muted = false

action resume() {
  overlap if running

  if @output is none and window.supports("AudioContext") { @output = connect() }
  context = (@output else return).context

  // If the browser refuses, the next click tries again.
  if context.state != :running {
    // The sound card's clock has stood still, so the old lag no longer fits it.
    @schedule = Schedule()
    drop_ringing_strokes()
    await context.resume() catch _ {}
  }
}

pub fn toggle_mute() {
  @is_muted = not @is_muted
  if not @is_muted {
    drop_ringing_strokes()
  } else if @output is some(it) {
    it.volume.gain.set_target_at_time(level(), it.context.current_time, 0.01)
  }
}

// A stroke that came back halfway through would be heard as a tick with no kick.
fn drop_ringing_strokes() {
  if edit @output is some(it) {
    it.volume.disconnect()
    it.volume = GainNode(it.context, gain: level())
    it.volume.connect(it.limiter)

    // Their last 6 ms are still inside the limiter.
    it.headroom.gain.set_value_at_time(0.0, it.context.current_time)
    it.headroom.gain.set_value_at_time(headroom_gain, it.context.current_time + 0.01)
  }
}

fn level() -> F64 {
  if @is_muted { 0.0 } else { 0.3 }
}

fn connect() -> Output {
  context = AudioContext()
  volume = GainNode(context, gain: level())

  // Twelve ticks at once would clip without this.
  limiter =
    DynamicsCompressorNode(context, threshold: -8, knee: 6, ratio: 16, attack: 0, release: 0.08)
  headroom = GainNode(context, gain: headroom_gain)
  volume.connect(limiter)
  limiter.connect(headroom)
  headroom.connect(context.destination)
  strokes = Voice.all.map(voice => record(context, voice))
  Output { context, volume, limiter, headroom, strokes }
}

fn record(context: AudioContext, voice: Voice) -> AudioBuffer {
  samples = voice.samples(context.sample_rate)
  buffer = context.create_buffer(1, samples.size, context.sample_rate)
  buffer.copy_to_channel(samples, 0)
  buffer
}

pub data WebSpeaker {}

pub WebSpeaker is Speaker {
  fn wake(self) { resume() }
  fn keep_pace(self, frame: Frame) { keep_pace(frame) }
  fn play(self, tick: Tick, cue: Cue) {
    claim strike.calls.size == 1 and strike(tick, cue) called

    strike(tick, cue)
  }
}

fn keep_pace(frame: Frame) {
  context = (@output else return).context
  began_at = frame.first(0).ends_at / 1000.0

  // The compiler won't let the task that plays the ticks edit this var in place.
  var paced = @schedule
  paced.keep_pace(began_at, context.current_time, F64(frame.steps) * step_seconds)
  @schedule = paced
}

fn strike(tick: Tick, cue: Cue) {
  Output { context, volume, strokes, .. } = @output else return

  // A context that's asleep would save its ticks up, and play them all together when it woke.
  if context.state != :running { return }
  stroke = AudioBufferSourceNode(
    context,
    buffer: strokes[Int(cue.voice)],
    playback_rate: cue.voice.pitch(tick),
  )
  panner = StereoPannerNode(context, pan: cue.pan)
  stroke.connect(panner)
  panner.connect(volume)
  stroke.start(@schedule.place(cue.at / 1000.0, context.current_time))
}

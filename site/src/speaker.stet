// Plays sounds through the browser. It's behind a port, so that a test can listen.
import browser
import ./synth
import ./voice { Sound }

// It's absent until it's first asked to wake, and in a browser that has none.
pub type State = absent | waking | awake

pub port Speaker {
  // A browser allows sound only after a click or a key press, so call this from their handlers.
  wake()

  state() -> State

  // `pan` is from -1 on the left to 1 on the right, and `at_ms` is on the clock of the frames.
  play(sound: Sound, pan: F64, at_ms: F64)
}

pub data WebAudio {}

pub WebAudio is Speaker {
  fn wake(self) { wake_browser() }

  fn state(self) -> State { browser_state() }

  fn play(self, sound: Sound, pan: F64, at_ms: F64) { schedule(sound, pan, at_ms) }
}

// A tick is played in the first frame after it's due. Its sounds are put off by a couple of
// frames, so that they can all be exactly on time.
const lead_seconds = 0.04

// The audio clock is read in coarse steps, so only a larger drift than this is believed.
const drift_seconds = 0.02

data Output { context: AudioContext, input: AudioNode, exit: AudioNode }

var output: Output? = none
var rendered = Map<Sound, AudioBuffer>()

// How far the audio clock is ahead of the clock of the frames, in seconds.
var clock_offset = 0.0

fn browser_state() -> State {
  Output { context, .. } = @output else return :absent
  if context.state == :running { :awake } else { :waking }
}

fn wake_browser() {
  if @output is none and window.supports("AudioContext") {
    @output = open_output(AudioContext(latency_hint: :interactive))
  }

  if @output is some(output) and output.context.state != :running { resume(output.context) }
}

// On a touch screen, the first tries can wait forever, and only a later one is allowed.
action resume(context: AudioContext) {
  restart if running

  await context.resume() catch _ {}
}

// A context that falls asleep keeps the sounds that it hasn't finished, and would play them late.
task discard_when_asleep {
  await until @output is not none
  while @output is some(Output { context, exit, .. }) {
    _ = await context.next_statechange()
    if context.state == :running { continue }

    exit.disconnect()
    @output = open_output(context)
  }
}

// A shaper takes levels from -1 to 1, and the compressor lets through nearly twice that.
const headroom = 2.0

// Leaves a level alone up to 0.75, and bends any that's higher to stay under 1.
fn rounded_off(level: F64) -> F64 {
  plain = level.clamp(-0.75, 0.75)
  plain + 0.24 * ((level - plain) / 0.24).tanh()
}

// The compressor turns down a crowd of hits, and the shaper rounds off the peaks that get past it.
fn open_output(context: AudioContext) -> Output {
  volume = GainNode(context, gain: 0.6)
  compressor = DynamicsCompressorNode(
    context,
    threshold: -10,
    knee: 8,
    ratio: 12,
    attack: 0.002,
    release: 0.12,
  )
  trim = GainNode(context, gain: 1.0 / headroom)
  curve = List.filled_by(513, at => rounded_off(headroom * (F64(at) / 256.0 - 1.0)))
  shaper = WaveShaperNode(context, curve: Float32Array(curve.map(level => F32(level))))
  volume.connect(compressor)
  compressor.connect(trim)
  trim.connect(shaper)
  shaper.connect(context.destination)
  Output { context, input: volume, exit: shaper }
}

fn buffer_of(context: AudioContext, sound: Sound) -> AudioBuffer {
  if @rendered.get(sound) is some(buffer) { return buffer }

  samples = synth.render(sound, context.sample_rate)
  buffer = AudioBuffer(length: samples.size, sample_rate: context.sample_rate)
  buffer.copy_to_channel(Float32Array(samples), 0)
  @rendered[sound] = buffer
  buffer
}

fn schedule(sound: Sound, pan: F64, at_ms: F64) {
  Output { context, input, .. } = @output else return

  // The clock of a sleeping context stands still, so its sounds would pile up and come all at once.
  if context.state != :running { return }

  source = AudioBufferSourceNode(context, buffer: buffer_of(context, sound))
  panner = StereoPannerNode(context, pan: pan)
  source.connect(panner)
  panner.connect(input)

  offset = context.current_time - window.performance.now() / 1000.0
  if (offset - @clock_offset).abs() > drift_seconds { @clock_offset = offset }
  source.start(max(at_ms / 1000.0 + @clock_offset + lead_seconds, 0.0))
}

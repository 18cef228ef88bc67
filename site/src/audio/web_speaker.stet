// Plays the synthesized sounds through the browser's Web Audio.
import browser
import ../rules/kit { Drum }
import ./speaker { Sound, Speaker }
import ./synth
import ./voices

data Output { context: AudioContext, input: GainNode }

var output: Output? = none
var buffers = Map<Sound, AudioBuffer>()

pub data WebSpeaker {}

pub WebSpeaker is Speaker {
  fn prepare(self) { tune_up() }
  fn wake(self) { switch_on() }
  fn play(self, sound: Sound) { start(sound) }
}

fn start(sound: Sound) {
  switch_on()
  Output { context, input } = @output else return
  source = AudioBufferSourceNode(context, buffer: buffer_for(sound))
  panner = StereoPannerNode(context, pan: pan(sound))
  source.connect(panner)
  panner.connect(input)
  source.start()
}

fn pan(sound: Sound) -> F64 {
  match sound {
    :hit(drum) | :click(drum) => F64(drum.place.x) / 1100.0
  }
}

action switch_on() {
  restart if running

  if @output is none and window.supports("AudioContext") { @output = open_output() }
  context = @output?.context else return
  if context.state == :running { return }

  // If the browser refuses, the next press asks again.
  await context.resume() catch _ {}
}

// The room adds a little echo, and the limiter keeps eight arms from clipping.
fn open_output() -> Output {
  context = AudioContext(latency_hint: :interactive, sample_rate: synth.sample_rate)
  input = GainNode(context, gain: 0.6)
  room = ConvolverNode(context, buffer: to_buffer([echo(0.9), echo(0.93)]))
  room_level = GainNode(context, gain: 0.22)
  limiter =
    DynamicsCompressorNode(context, threshold: -8, knee: 6, ratio: 16, attack: 0.002, release: 0.12)
  input.connect(limiter)
  input.connect(room)
  room.connect(room_level)
  room_level.connect(limiter)
  limiter.connect(context.destination)
  Output { context, input }
}

fn echo(seconds: F64) -> List<F32> {
  synth.render([synth.layer(:noise(1400, 0.4), 1, seconds, attack: 0.015)], 1.0)
}

fn buffer_for(sound: Sound) -> AudioBuffer {
  if @buffers.get(sound) is some(buffer) { return buffer }
  samples = match sound {
    :hit(drum) => voices.hit(drum)
    :click(_) => voices.click()
  }

  @buffers.get_or_insert(sound, to_buffer([samples]))
}

fn to_buffer(channels: [List<F32>]) -> AudioBuffer {
  buffer = AudioBuffer(
    length: channels[0].size,
    number_of_channels: channels.size,
    sample_rate: synth.sample_rate,
  )
  for channel, samples in channels { buffer.copy_to_channel(samples, channel) }
  buffer
}

// This pauses between drums so that the page stays responsive.
action tune_up() {
  skip if running

  if not window.supports("AudioBuffer") { return }
  for drum in Drum.all.reversed() {
    await sleep(5ms)
    _ = buffer_for(:hit(drum))
  }
}

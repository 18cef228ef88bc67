// Plays the synthesized sounds through the browser's Web Audio.
import browser
import ../rules/kit { Drum }
import ./band { Instrument, Note }
import ./speaker { Sound, Speaker }
import ./synth
import ./voices

const volume = 0.55

// The limiter's curve covers signals of up to this many times full scale.
const headroom = 4.0

// Sounds this close together are one chord. It's less than a stroke, so no hand has two of them.
const longest_chord = 80ms

type Voice = drum(Drum) | click | band(Instrument)

data Output { context: AudioContext, input: GainNode }

// A sound that was started while the output was asleep, with its clock stopped at `audio_time`.
data Waiting { source: AudioBufferSourceNode, asked_at: MonotonicTime, audio_time: F64 }

var output: Output? = none
var waiting: List<Waiting> = []
var buffers = Map<Voice, AudioBuffer>()

pub data WebSpeaker {}

pub WebSpeaker is Speaker {
  fn prepare(self) { tune_up() }
  fn wake(self) { switch_on() }
  fn is_asleep(self) -> Bool { is_held_back() }
  fn wait_for_change(self) -> Speaker.wait_for_change { await next_change() }
  fn play(self, sound: Sound) { start(sound) }
  fn accompany(self, note: Note, delay_ms: Int) { schedule(note, delay_ms) }
}

fn start(sound: Sound) {
  // A hit has the voice of its own drum, and a click has the click's.
  claim before buffer_for(chosen) {
    if sound is :hit(played) { chosen == :drum(played) } else { chosen == :click }
  }

  switch_on()
  Output { context, input } = @output else return
  (voice, drum) = match sound {
    :hit(struck) => (Voice.drum(struck), struck)
    :click(missed) => (Voice.click, missed)
  }

  source = AudioBufferSourceNode(context, buffer: buffer_for(voice))
  panner = StereoPannerNode(context, pan: F64(drum.place.x) / 1100.0)
  source.connect(panner)
  panner.connect(input)
  launch(context, source)
}

fn schedule(note: Note, delay_ms: Int) {
  Output { context, input } = @output else return

  // A delay can't be timed while the output's clock is stopped.
  if context.state != :running and delay_ms > 0 { return }
  cents = (note.pitch - note.instrument.home) * 100
  source = AudioBufferSourceNode(context, buffer: buffer_for(:band(note.instrument)), detune: cents)
  source.connect(input)
  launch(context, source, at: context.current_time + F64(delay_ms) / 1000.0)
}

// An output that's asleep saves up its sounds, and plays them all together when it wakes. So only
// the latest chord is left waiting.
fn launch(context: AudioContext, source: AudioBufferSourceNode, at: F64 = 0.0) {
  source.start(at)
  if context.state == :running { return }

  (now, audio_time) = (Clock.monotonic(), context.current_time)
  for earlier in replace(edit @waiting, []) {
    has_begun = earlier.audio_time < audio_time
    if has_begun { continue }
    if now - earlier.asked_at > longest_chord {
      earlier.source.stop()
    } else {
      @waiting.push(earlier)
    }
  }

  @waiting.push(Waiting { source, asked_at: now, audio_time })
}

fn is_held_back() -> Bool {
  context = @output?.context else return false
  context.state is :suspended | :interrupted
}

fn next_change() -> Speaker.wait_for_change {
  context = @output?.context else return :never_will
  _ = await context.next_statechange()
  :changed
}

action switch_on() {
  restart if running

  open_output()
  context = @output?.context else return
  if context.state == :running { return }

  // If the browser refuses, the next press asks again.
  await context.resume() catch _ {}
}

// The room adds a little echo, and the limiter keeps eight arms from clipping. It's a curve and not
// the browser's compressor, which delays every sound and muffles the first.
fn open_output() {
  if @output is not none or not window.supports("AudioContext") { return }
  context = AudioContext(latency_hint: :interactive, sample_rate: synth.sample_rate)
  input = GainNode(context, gain: volume / headroom)
  room = ConvolverNode(context, buffer: to_buffer([echo(0.9), echo(0.93)]))
  room_level = GainNode(context, gain: 0.22)
  curve = List.filled_by(1025, index => F32((F64(index - 512) / 512.0 * headroom).tanh()))
  limiter = WaveShaperNode(context)
  limiter.curve = curve
  input.connect(limiter)
  input.connect(room)
  room.connect(room_level)
  room_level.connect(limiter)
  limiter.connect(context.destination)
  @output = Output { context, input }
}

fn echo(seconds: F64) -> List<F32> {
  synth.render([synth.layer(:noise(1400, 0.4), 1, seconds, attack: 0.015)], 1.0)
}

fn buffer_for(voice: Voice) -> AudioBuffer {
  if @buffers.get(voice) is some(buffer) { return buffer }
  @buffers.get_or_insert(voice, to_buffer([samples_for(voice)]))
}

fn samples_for(voice: Voice) -> List<F32> {
  match voice {
    :drum(drum) => voices.hit(drum)
    :click => voices.click()
    :band(instrument) => voices.note(instrument)
  }
}

fn to_buffer(channels: [List<F32>]) -> AudioBuffer {
  buffer = AudioBuffer(
    length: channels[0].size,
    number_of_channels: channels.size,
    sample_rate: synth.sample_rate,
  )
  for channel, samples in channels { buffer.copy_to_channel(samples, channel) }
  buffer
}

// This pauses between voices so that the page stays responsive.
action tune_up() {
  skip if running

  open_output()
  if @output is none { return }
  drums = Drum.all.map(drum => Voice.drum(drum))
  for voice in drums + [Voice.click] + Instrument.all.map(instrument => Voice.band(instrument)) {
    await sleep(5ms)
    _ = buffer_for(voice)
  }
}

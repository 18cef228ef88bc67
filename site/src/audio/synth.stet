// A small percussion synthesizer. A sound is a few layers, each a steady wave that's made to fade.
import math { tau }

pub const sample_rate = 44100.0

pub type Wave =
  // A sine. With a `bend` of 1 it starts an octave high, and sinks at once as a struck skin does.
  | tone(hz: F64, bend: F64)
  // A band of noise, which is narrower when `q` is larger.
  | noise(hz: F64, q: F64)
  // Sines that are scattered between two pitches, and so ring like a plate and not like a note.
  | metal(low: F64, high: F64, partials: Int)

// A layer rises for `attack` seconds, and has fallen by 60 dB after `seconds`.
pub data Layer { wave: Wave, gain: F64, seconds: F64, attack: F64 }

pub fn layer(wave: Wave, gain: F64, seconds: F64, attack: F64 = 0.0005) -> Layer {
  Layer { wave, gain, seconds, attack }
}

// Mixes the layers into samples, of which the largest is `peak`.
pub fn render(layers: [Layer], peak: F64) -> List<F32> {
  seconds = layers.map(part => part.seconds).max() else 0.0
  var mix = List.filled(sample_count(seconds), 0.0)
  for part in layers { add_layer(edit mix, part) }

  // Rounding off the peaks thickens a drum, as tape does.
  var loudest = 0.0
  for edit sample in mix {
    sample = sample / (1.0 + sample * sample).sqrt()
    loudest = max(loudest, sample.abs())
  }

  mix.map(sample => F32(sample * peak / loudest))
}

fn sample_count(seconds: F64) -> Int { (seconds * sample_rate).to_int_clamped(0) }

fn add_layer(edit mix: [F64], part: Layer) {
  count = sample_count(part.seconds)
  samples = match part.wave {
    :tone(hz, bend) => tone(count, hz, bend)
    :noise(hz, q) => noise(count, hz, q)
    :metal(low, high, partials) => metal(count, low, high, partials)
  }

  fade = F64(0.001).pow(1.0 / F64(count))
  var level = part.gain
  for index, sample in samples {
    mix[index] += sample * level * min(F64(index) / (part.attack * sample_rate), 1.0)
    level *= fade
  }
}

const bend_seconds = 0.025

fn tone(count: Int, hz: F64, bend: F64) -> List<F64> {
  settle = (-1.0 / (bend_seconds * sample_rate)).exp()
  var samples = List.filled(count, 0.0), phase = 0.0, sharpness = bend
  for edit sample in samples {
    sample = phase.sin()
    phase += tau * hz * (1.0 + sharpness) / sample_rate
    sharpness *= settle
  }

  samples
}

// This is white noise through a two-pole band-pass filter, scaled so that every band is as loud.
fn noise(count: Int, hz: F64, q: F64) -> List<F64> {
  angle = tau * hz / sample_rate
  width = angle.sin() / (2.0 * q)
  (drive, feedback) = ((width * (1.0 + width)).sqrt(), 2.0 * angle.cos())
  var samples = List.filled(count, 0.0), hiss = Hiss { state: u32.wrap(count) }
  var previous = 0.0, before_that = 0.0
  for edit sample in samples {
    current =
      (hiss.next() * drive + feedback * previous - (1.0 - width) * before_that) / (1.0 + width)
    sample = current - before_that
    before_that = previous
    previous = current
  }

  samples
}

// Each sine comes from a recurrence, since a cymbal would take millions of calls of `sin`.
fn metal(count: Int, low: F64, high: F64, partials: Int) -> List<F64> {
  gain = 1.0 / F64(partials).sqrt()
  var samples = List.filled(count, 0.0), hiss = Hiss { state: u32.wrap(count) }
  for partial in 0..partials {
    height = (F64(partial) + 0.5 + 0.5 * hiss.next()) / F64(partials)
    angle = tau * low * (high / low).pow(height) / sample_rate
    (phase, feedback) = (tau * hiss.next(), 2.0 * angle.cos())
    var current = gain * phase.sin(), previous = gain * (phase - angle).sin()
    for edit sample in samples {
      sample += current
      next = feedback * current - previous
      previous = current
      current = next
    }
  }

  samples
}

// Numbers from -1 to 1. They're the same on every run, so a drum always sounds like itself.
type Hiss { state: u32 }

fn Hiss.next(edit self) -> F64 {
  @state = @state *% 1_664_525 +% 1_013_904_223
  F64(@state) / 2_147_483_648.0 - 1.0
}

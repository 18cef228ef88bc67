// The recipe for each sound.
import ../rules/kit { Drum }
import ./band { Instrument }
import ./synth { Layer, layer, render }

pub fn click() -> List<F32> {
  render([layer(:tone(1900, 0.3), 0.8, 0.035), layer(:noise(3400, 2), 0.7, 0.03)], 0.4)
}

pub fn hit(drum: Drum) -> List<F32> {
  match drum {
    :gong => render(gong(), 0.7)
    :china => render(china(), 0.5)
    :crash => render(cymbal(1.0, 2.4), 0.55)
    :cowbell => render(cowbell(), 0.45)
    :splash => render(cymbal(1.4, 0.9), 0.45)
    :bell => render(bell(), 0.3)
    :block => render(block(), 0.55)
    :ride => render(ride(), 0.33)
    :tambourine => render(tambourine(), 0.38)
    :sizzle => render(cymbal(0.8, 1.8) + [layer(:noise(10_500, 2), 0.3, 3.2, attack: 0.1)], 0.5)
    :taiko => render(skin(56, 1.4) + [layer(:noise(160, 1), 0.9, 0.35)], 0.95)
    :floor_tom => render(skin(78, 0.9), 0.8)
    :kick => render(kick(), 1.0)
    :snare => render(snare(), 0.8)
    :high_tom => render(skin(156, 0.55), 0.7)
    :low_tom => render(skin(112, 0.7), 0.75)
    :hi_hat => render(hats(0.1), 0.36)
    :open_hat => render(hats(0.7), 0.36)
    :conga => render(conga(), 0.6)
    :timbale => render(timbale(), 0.6)
  }
}

pub fn note(instrument: Instrument) -> List<F32> {
  hz = 440.0 * (F64(instrument.home - 69) / 12.0).exp2()
  match instrument {
    :bass => render(string(hz, 0.6, [1.2, 0.9, 0.6, 0.4, 0.3, 0.2]), 0.34)
    :keys => render(string(hz, 0.7, [0.7, 0.4, 0.15, 0.2]), 0.09)
    :lead => render(string(hz, 1.0, [1.2, 0.2, 0.4]), 0.14)
  }
}

// A plucked string, whose higher harmonics fade sooner.
fn string(hz: F64, seconds: F64, gains: [F64]) -> List<Layer> {
  List.filled_by(gains.size, index => {
    harmonic = F64(index + 1)
    layer(:tone(hz * harmonic, 0), gains[index], seconds / harmonic.sqrt(), attack: 0.005)
  })
}

fn kick() -> List<Layer> {
  [
    layer(:tone(52, 2.6), 1.8, 0.42), layer(:tone(110, 1), 0.5, 0.12),
    layer(:noise(3000, 0.8), 0.4, 0.025),
  ]
}

fn snare() -> List<Layer> {
  [
    layer(:tone(185, 0.4), 1.1, 0.2),
    layer(:tone(332, 0.2), 0.45, 0.14),
    layer(:noise(1800, 0.7), 0.6, 0.16),
    layer(:noise(5200, 0.6), 0.7, 0.32),
  ]
}

// The overtones are those of a round membrane.
fn skin(hz: F64, seconds: F64) -> List<Layer> {
  [
    layer(:tone(hz, 0.6), 1.3, seconds),
    layer(:tone(hz * 1.59, 0.4), 0.45, seconds * 0.5),
    layer(:tone(hz * 2.3, 0.3), 0.25, seconds * 0.3),
    layer(:noise(hz * 16.0, 0.7), 0.4, 0.06),
  ]
}

fn conga() -> List<Layer> {
  [
    layer(:tone(247, 0.12), 1, 0.36), layer(:tone(505, 0.1), 0.25, 0.12),
    layer(:noise(1600, 1.2), 0.45, 0.03),
  ]
}

fn timbale() -> List<Layer> {
  [
    layer(:tone(392, 0.15), 0.9, 0.3),
    layer(:metal(700, 3200, 7), 0.6, 0.45),
    layer(:noise(4000, 0.8), 0.6, 0.05),
  ]
}

fn hats(seconds: F64) -> List<Layer> {
  [
    layer(:metal(5500, 14_000, 24), 0.35, seconds),
    layer(:noise(9500, 1.2), 0.5, seconds),
    layer(:noise(4000, 1), 0.25, 0.02),
  ]
}

// A cymbal with a `pitch` of 1 is a crash, and a smaller one is higher.
fn cymbal(pitch: F64, seconds: F64) -> List<Layer> {
  [
    layer(:metal(420.0 * pitch, 2600.0 * pitch, 16), 0.16, seconds),
    layer(:metal(2600.0 * pitch, 10_000.0 * pitch, 48), 0.3, seconds * 0.9, attack: 0.012),
    layer(:noise(6200.0 * pitch, 0.7), 0.5, seconds * 0.85, attack: 0.006),
    layer(:noise(2400.0 * pitch, 0.7), 0.5, 0.18),
  ]
}

fn china() -> List<Layer> {
  [
    layer(:metal(520, 5200, 30), 0.6, 1.3), layer(:noise(2900, 1.6), 0.7, 1.0),
    layer(:noise(7000, 0.8), 0.4, 1.2),
  ]
}

fn ride() -> List<Layer> {
  [
    layer(:metal(340, 2400, 10), 0.12, 2.4),
    layer(:metal(3000, 9000, 18), 0.35, 1.6),
    layer(:noise(8000, 1), 0.14, 2.0),
    layer(:noise(7000, 1.5), 0.6, 0.04),
  ]
}

// A gong's higher tones swell up after it's struck.
fn gong() -> List<Layer> {
  [
    layer(:tone(82, 0.05), 0.5, 4.0),
    layer(:metal(120, 620, 10), 0.5, 4.0),
    layer(:metal(620, 3600, 24), 0.4, 3.2, attack: 0.35),
    layer(:noise(2600, 0.9), 0.15, 2.8, attack: 0.45),
  ]
}

fn bell() -> List<Layer> {
  [
    layer(:tone(1319, 0), 0.5, 2.0),
    layer(:tone(1324, 0), 0.2, 2.0),
    layer(:metal(3000, 8000, 4), 0.3, 0.9),
  ]
}

fn cowbell() -> List<Layer> {
  [
    layer(:tone(545, 0), 1.1, 0.38), layer(:tone(812, 0), 1, 0.3),
    layer(:metal(1400, 4200, 6), 0.6, 0.12),
  ]
}

fn block() -> List<Layer> {
  [
    layer(:tone(830, 0.05), 1, 0.14), layer(:tone(1390, 0), 0.3, 0.07),
    layer(:noise(2200, 2), 0.3, 0.02),
  ]
}

fn tambourine() -> List<Layer> {
  [
    layer(:metal(4800, 12_000, 12), 0.5, 0.4),
    layer(:noise(8000, 3), 0.6, 0.3, attack: 0.025),
    layer(:tone(310, 0.2), 0.25, 0.06),
  ]
}

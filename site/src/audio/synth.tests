// A wave's pitch, going by how often it rises through zero.
fn pitch(wave: Wave) -> Int {
  samples = render([layer(wave, 1, 1.0)], 1.0)
  var rises = 0
  for index in 1..samples.size {
    if samples[index - 1] < 0.0 <= samples[index] { rises += 1 }
  }

  rises
}

expect 439 <= pitch(:tone(440, 0)) <= 440
expect 1900 <= pitch(:noise(2000, 30)) <= 2300
expect 3000 <= pitch(:metal(3000, 4000, 12)) <= 4000

test "a sound lasts as long as its longest layer, and has the peak that was asked for" {
  samples = render([layer(:tone(100, 1), 3, 0.1), layer(:noise(900, 1), 2, 0.5)], 0.25)
  expect samples.size == 22_050
  expect samples.map(sample => sample.abs()).max() == 0.25
}

fn loudest(samples: [F32]) -> F32 { samples.map(sample => sample.abs()).max() else 0.0 }

test "every drum speaks within 5 ms, never clips, and fades right out" {
  samples = hit(Drum.all[each(0..20)])
  expect samples.all(sample => sample.abs() <= 1.0)
  expect loudest(samples[..220]) > 0.15
  expect loudest(samples[samples.size - 50..]) < 0.005
}

test "the click is shorter than any drum, and no two drums are alike" {
  sounds = Drum.all.map(drum => hit(drum))
  expect loudest(click()[..220]) > 0.15
  for index, samples in sounds {
    expect samples.size > click().size * 2
    expect not sounds[..index].has(samples)
  }
}

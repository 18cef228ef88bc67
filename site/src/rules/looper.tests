test slot_at {
  0    => none
  15   => none
  16   => 0
  47   => 31
  48   => 0
  143  => 31
  144  => none
  175  => none
  176  => 0
  1103 => 31
  1104 => none
}

test nearest_step {
  20, 0      => 20
  20, 62     => 20
  20, 63     => 21
  20, 187    => 21
  20, 188    => 22
  20, 249    => 22
  20, 250    => 21
  20, 60_000 => 21
  1119, 62   => 1119
  1119, 63   => none
}

fn on(step: Step, song: Int = 1) -> Beat { Beat { song, step } }

fn recording() -> Looper {
  var looper = Looper()
  looper.set_recording(true)
  looper
}

test "a note is played each time round, but not on the beat that it was written on" {
  var looper = recording()
  looper.write(:snare, on(24))
  steps = List.filled_by(200, step => Step(step))
  expect steps.filter(step => looper.drums_at(on(step)) == [:snare]) == [56, 88, 120, 184]
  expect steps.sum(step => looper.drums_at(on(step)).size) == 4
  expect looper.drums_at(on(24, song: 2)) == [:snare]
}

test "nothing is written with Record off, or outside a verse or chorus" {
  var looper = recording()
  for step in [15, 144, 175] { looper.write(:kick, on(Step(step))) }
  looper.set_recording(false)
  looper.write(:kick, on(16))
  expect looper.notes.is_empty()
}

test "a step keeps its first eight drums, once each and in order" {
  var looper = recording()
  for drum in Drum.all.reversed() {
    looper.write(drum, on(16))
    looper.write(drum, on(48))
  }

  expect looper.drums_at(on(80)) == Drum.all.reversed()[..8] and looper.notes.size == 8
}

test "what's written after an Undo is a layer of its own, and empty layers are passed over" {
  var looper = recording()
  for drum in [Drum.kick, :snare, :gong] {
    looper.write(drum, on(16))
    for is_on in [false, true, false, true] { looper.set_recording(is_on) }
  }

  looper.undo()
  looper.write(:bell, on(16))
  looper.write(:gong, on(16))
  expect looper.drums_at(on(48)) == [:kick, :snare, :bell, :gong]
  for left in [2, 1, 0, 0] {
    looper.undo()
    expect looper.notes.size == left and looper.is_recording
  }
}

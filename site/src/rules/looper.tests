test slot_at {
  0    => none
  15   => none
  16   => 0
  47   => 31
  48   => 0
  143  => 31
  144  => none
  175  => none
  176  => 0
  1103 => 31
  1104 => none
}

test nearest_step {
  20, 0      => 20
  20, 62     => 20
  20, 63     => 21
  20, 187    => 21
  20, 188    => 22
  20, 249    => 22
  20, 250    => 21
  20, 60_000 => 21
  1119, 62   => 1119
  1119, 63   => none
}

fn on(step: Step, song: Int = 1) -> Beat { Beat { song, step } }

fn recording() -> Looper {
  var looper = Looper()
  looper.set_recording(true)
  looper
}

test "a note is played each time round, but not on the beat that it was written on" {
  var looper = recording()
  looper.write(:snare, on(24))
  steps = List.filled_by(200, step => Step(step))
  expect steps.filter(step => looper.drums_at(on(step)) == [:snare]) == [56, 88, 120, 184]
  expect steps.sum(step => looper.drums_at(on(step)).size) == 4
  expect looper.drums_at(on(24, song: 2)) == [:snare]
}

test "nothing is written with Record off, or outside a verse or chorus" {
  var looper = recording()
  for step in [15, 144, 175] { looper.write(:kick, on(Step(step))) }
  looper.set_recording(false)
  looper.write(:kick, on(16))
  expect looper.notes.is_empty()
}

test "a step keeps its first eight drums, once each and in order" {
  var looper = recording()
  for drum in Drum.all.reversed() {
    looper.write(drum, on(16))
    looper.write(drum, on(48))
  }

  expect looper.drums_at(on(80)) == Drum.all.reversed()[..8] and looper.notes.size == 8
}

test "what's written after an Undo is a layer of its own, and empty layers are passed over" {
  var looper = recording()
  for drum in [Drum.kick, :snare, :gong] {
    looper.write(drum, on(16))
    for is_on in [false, true, false, true] { looper.set_recording(is_on) }
  }

  looper.undo()
  looper.write(:bell, on(16))
  looper.write(:gong, on(16))
  expect looper.drums_at(on(48)) == [:kick, :snare, :bell, :gong]
  for left in [2, 1, 0, 0] {
    looper.undo()
    expect looper.notes.size == left and looper.is_recording
  }
}

fn Looper.slots(self) -> List<Slot> { @notes.map(note => note.slot) }

test "a move takes every layer one step round, and Undo still finds the latest" {
  var looper = recording()
  looper.write(:kick, on(16))
  looper.write(:snare, on(47))
  for is_on in [false, true] { looper.set_recording(is_on) }
  looper.write(:gong, on(16))
  written = looper
  looper.move(:earlier, none, 0)
  expect looper.slots() == [31, 30, 31] and looper.drums_at(on(79)) == [:kick, :gong]
  looper.move(:later, none, 0)
  expect looper == written
  looper.move(:later, none, 0)
  expect looper.slots() == [1, 0, 1]
  looper.undo()
  expect looper.slots() == [1, 0]
}

// Goes through the first verse and chorus, making each move just after its step.
fn steps_played(take looper: Looper, moves: [(Int, Direction)]) -> List<Int> {
  var played = List<Int>()
  for step in 0..160 {
    for _ in looper.drums_at(on(Step(step))) { played.push(step) }
    for (after, direction) in moves {
      if after == step { looper.move(direction, on(Step(step)), 0) }
    }
  }

  played
}

fn with_note_on(beat: Beat) -> Looper {
  var looper = recording()
  looper.write(:snare, beat)
  looper
}

// The times round begin on steps 16, 48, 80 and 112.
test "a move is heard at once, unless that would double a note or drop it" {
  cases: List<(Step, Int, Direction, List<Int>)> = [
    (24, 54, :earlier, [55, 87, 119]),
    (24, 55, :later, [57, 89, 121]),
    (24, 55, :earlier, [56, 87, 119]),
    (24, 56, :later, [56, 89, 121]),
    (16, 60, :earlier, [48, 111, 143]),
    (47, 60, :later, [79, 80, 112]),
    (24, 24, :later, [57, 89, 121]),
    (48, 46, :earlier, [111, 143]),
  ]
  for (written, after, direction, played) in cases {
    expect steps_played(with_note_on(on(written)), [(after, direction)]) == played
  }
}

test "whatever the moves, a note is played once each time round" (
  slot: Slot,
  bursts: List<(u8, Direction, Slot)>,
) {
  moves = bursts.flat_map(((after, direction, size)) => List.filled(size, (after % 160, direction)))
  played = steps_played(with_note_on(on(Step(16 + slot))), moves.map(move => (Int(move.0), move.1)))
  expect played.map(step => (step - 16) / 32) == [1, 2, 3]
}

test "a note that went by in silence is played if it's moved ahead" {
  (playing_since, drums) = each((56, 0), (57, 1))
  var looper = with_note_on(on(24))
  looper.move(:later, on(56), playing_since)
  expect looper.drums_at(on(57)).size == drums
}

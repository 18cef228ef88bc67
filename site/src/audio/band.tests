import ../rules/song { Step }

test "the band marks every beat until the ending, and stays near each instrument's home" (
  step: Step,
) {
  position = song.position(step)
  notes = notes_at(position)
  if position.tick % 4 == 0 and position.section() != :ending { expect not notes.is_empty() }
  expect notes.all(note => (note.pitch - note.instrument.home).abs() <= 12)
}

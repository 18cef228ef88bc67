// The loop that the player records: what's written in it, and when that's played.
import ./kit { Drum }
import ./song { Step, step_ms, steps_per_bar }

pub const slots = 2 * steps_per_bar
pub const most_notes = 8

// One of the loop's steps, which many of the song's fall on.
pub type Slot = Int where 0 <= it < slots

// This is none where the loop rests.
pub fn slot_at(step: Step) -> Slot? {
  // The loop starts with each verse, and goes round four times.
  claim (result is none) == not (16 <= step % 160 < 16 + 4 * 32)
  claim if result is some(slot) { slot == (step % 160 - 16) % 32 }

  position = song.position(step)
  if position.section() is not (:verse | :chorus) { return none }
  Slot((position.bar - 1) % 2 * steps_per_bar + position.tick)
}

// The sixteenth that's nearest to a press, which came this long after the current step was due.
pub fn nearest_step(current: Step, since_ms: Int) -> Step? {
  claim if result is some(step) and 0 <= since_ms < 250 {
    -62 <= (step - current) * 125 - since_ms <= 62
  }

  claim if result is some(step) and since_ms >= 250 { step == current + 1 }
  claim if 0 <= since_ms and current + 2 < song.total_steps { result is not none }

  // After a stall the song goes on from where it was, so the next step is about to be played.
  is_stalled = since_ms >= 2 * step_ms
  Step.of(current + (if is_stalled { 1 } else { (since_ms + step_ms / 2) / step_ms }))
}

// A sixteenth that never comes again, since each start of the song has a number of its own.
pub data Beat { song: Int, step: Step }

pub data Note { drum: Drum, written_on: Beat, layer: Int }

pub fn Note.slot(self) -> Slot? { slot_at(@written_on.step) }

pub type Looper {
  // These are in the order they were written.
  pub readonly notes: List<Note> = [],
  pub readonly is_recording: Bool = false,
  // This counts the times that Record has been switched on.
  pub readonly layer: Int = 0,
}
  claim every note in @notes { note.slot() is not none and note.layer <= @layer }
  claim every note in @notes { @notes.count(other => other.slot() == note.slot()) <= 8 }
  claim every later in 0..@notes.size {
    every earlier in 0..later { @notes[earlier].layer <= @notes[later].layer }
  }
  // No step has a drum twice.
  claim every note in @notes {
    @notes.count(other => other.slot() == note.slot() and other.drum == note.drum) == 1
  }
  // There's just one way for a note to get in.
  claim every method except [write] {
    every note in @notes { (old @notes).has(note) }
  }

pub fn Looper.new() -> Looper {
  claim result.notes.is_empty() and not result.is_recording

  Looper {}
}

pub fn Looper.set_recording(edit self, is_on: Bool) {
  claim @is_recording == is_on and @notes == old @notes

  // Switching it on begins a layer, and nothing else does.
  claim @layer == old @layer + (if is_on and not old @is_recording { 1 } else { 0 })

  if is_on and not @is_recording { @layer += 1 }
  @is_recording = is_on
}

pub fn Looper.write(edit self, drum: Drum, beat: Beat) {
  spec is_wanted = old @is_recording
    and slot_at(beat.step) is some(slot)
    and (old @notes).count(note => note.slot() == slot) < 8
    and not (old @notes).any(note => note.slot() == slot and note.drum == drum)
  claim if is_wanted {
    @notes == old @notes + [Note { drum, written_on: beat, layer: @layer }]
  } else {
    @notes == old @notes
  }

  claim @is_recording == old @is_recording and @layer == old @layer

  if not @is_recording { return }
  slot = slot_at(beat.step) else return
  if @fullness(slot) >= most_notes { return }
  if @notes.any(note => note.slot() == slot and note.drum == drum) { return }
  @notes.push(Note { drum, written_on: beat, layer: @layer })
}

// Removes the latest layer that has any notes.
pub fn Looper.undo(edit self) {
  claim @notes == (old @notes).filter(note => (old @notes).any(other => other.layer > note.layer))
  claim @is_recording == old @is_recording and @layer == old @layer

  latest = @notes.last()?.layer else return
  @notes.retain(note => note.layer != latest)
}

pub fn Looper.clear(edit self) {
  claim @notes.is_empty() and @is_recording == old @is_recording and @layer == old @layer

  @notes.clear()
}

pub fn Looper.fullness(self, slot: Slot) -> Int { @notes.count(note => note.slot() == slot) }

// What the loop presses on this beat, in order.
pub fn Looper.drums_at(self, beat: Beat) -> List<Drum> {
  claim result
    == @notes
      .filter(note => note.slot() == slot_at(beat.step) and note.written_on != beat)
      .map(note => note.drum)

  slot = slot_at(beat.step)

  // A press that was a little early has sounded already.
  @notes.filter(note => note.slot() == slot and note.written_on != beat).map(note => note.drum)
}

// From the player's side: a note is pressed once on each later beat that falls on its step.
pub proof fn a_note_comes_round_once(looper: Looper, note: Note, beat: Beat) {
  require looper.notes.has(note) and slot_at(beat.step) == note.slot() and beat != note.written_on
  claim looper.drums_at(beat).count(drum => drum == note.drum) == 1
}

// Nor is the press that wrote it heard again for a whole time round, however early it was.
pub proof fn a_press_is_never_echoed(looper: Looper, note: Note, beat: Beat) {
  require looper.notes.has(note) and slot_at(beat.step) == note.slot()
  require beat.song == note.written_on.song and -32 < beat.step - note.written_on.step < 32
  claim not looper.drums_at(beat).has(note.drum)
}

pub proof fn the_loop_rests_outside_verse_and_chorus(looper: Looper, beat: Beat) {
  require song.position(beat.step).section() is not (:verse | :chorus)
  claim looper.drums_at(beat).is_empty()
}

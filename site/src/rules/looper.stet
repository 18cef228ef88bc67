// The loop that the player records: what's written in it, and when that's played.
import ./kit { Drum }
import ./song { Step, step_ms, steps_per_bar }

pub const slots = 2 * steps_per_bar
pub const most_notes = 8

// One of the loop's steps, which many of the song's fall on.
pub type Slot = Int where 0 <= it < slots

// This is none where the loop rests.
pub fn slot_at(step: Step) -> Slot? {
  // The loop starts with each verse, and goes round four times.
  claim (result is none) == not (16 <= step % 160 < 16 + 4 * 32)
  claim if result is some(slot) { slot == (step % 160 - 16) % 32 }

  position = song.position(step)
  if position.section() is not (:verse | :chorus) { return none }
  Slot((position.bar - 1) % 2 * steps_per_bar + position.tick)
}

// The sixteenth that's nearest to a press, which came this long after the current step was due.
pub fn nearest_step(current: Step, since_ms: Int) -> Step? {
  claim if result is some(step) and 0 <= since_ms < 250 {
    -62 <= (step - current) * 125 - since_ms <= 62
  }

  claim if result is some(step) and since_ms >= 250 { step == current + 1 }
  claim if 0 <= since_ms and current + 2 < song.total_steps { result is not none }

  // After a stall the song goes on from where it was, so the next step is about to be played.
  is_stalled = since_ms >= 2 * step_ms
  Step.of(current + (if is_stalled { 1 } else { (since_ms + step_ms / 2) / step_ms }))
}

// A sixteenth that never comes again, since each start of the song has a number of its own.
pub data Beat { song: Int, step: Step }

// One time round the loop.
pub data Lap { song: Int, first_step: Int }

// The time round that a beat is in, and how far round it is.
pub fn Beat.place(self) -> (Lap, Slot)? {
  slot = try slot_at(@step)
  (Lap { song: @song, first_step: @step - slot }, slot)
}

pub type Direction = earlier | later

fn next_to(slot: Slot, direction: Direction) -> Slot {
  match direction {
    :earlier => Slot((slot + slots - 1) % slots)
    :later => Slot((slot + 1) % slots)
  }
}

// A slot that a note keeps for one time round, though it's been moved.
pub data Hold { lap: Lap, slot: Slot }

pub data Note { drum: Drum, slot: Slot, layer: Int, written_on: Beat, hold: Hold? = none }

fn Note.slot_in(self, lap: Lap) -> Slot {
  if @hold is some(hold) and hold.lap == lap { hold.slot } else { @slot }
}

pub fn Note.is_due(self, beat: Beat) -> Bool {
  (lap, slot) = beat.place() else return false

  // In the time round that it was written in, the player's own press has sounded for it.
  has_joined = @written_on.song != lap.song or @written_on.step < lap.first_step
  has_joined and @slot_in(lap) == slot
}

fn Note.moved(self, direction: Direction, now: Beat?, playing_since: Int) -> Note {
  moved = Note { ..self, slot: next_to(@slot, direction), hold: none }
  (lap, playing) = now?.place() else return moved
  due = @slot_in(lap)
  has_sounded = playing_since <= lap.first_step + due and due <= playing

  // On its new slot it would be heard twice this time round, or not at all.
  if has_sounded or moved.slot <= playing {
    Note { ..moved, hold: Hold { lap, slot: due } }
  } else {
    moved
  }
}

pub type Looper {
  // These are in the order they were written.
  pub readonly notes: List<Note> = [],
  pub readonly is_recording: Bool = false,
  // This counts the times that Record has been switched on.
  pub readonly layer: Int = 0,
}
  claim every note in @notes { note.layer <= @layer }
  claim every note in @notes { @notes.count(other => other.slot == note.slot) <= 8 }
  claim every later in 0..@notes.size {
    every earlier in 0..later { @notes[earlier].layer <= @notes[later].layer }
  }
  // No step has a drum twice.
  claim every note in @notes {
    @notes.count(other => other.slot == note.slot and other.drum == note.drum) == 1
  }
  // There's just one way for a note to get in, and one for it to change.
  claim every method except [write, move] {
    every note in @notes { (old @notes).has(note) }
  }

pub fn Looper.new() -> Looper {
  claim result.notes.is_empty() and not result.is_recording

  Looper {}
}

pub fn Looper.set_recording(edit self, is_on: Bool) {
  claim @is_recording == is_on and @notes == old @notes

  // Switching it on begins a layer, and nothing else does.
  claim @layer == old @layer + (if is_on and not old @is_recording { 1 } else { 0 })

  if is_on and not @is_recording { @layer += 1 }
  @is_recording = is_on
}

pub fn Looper.write(edit self, drum: Drum, beat: Beat) {
  spec is_wanted = old @is_recording
    and slot_at(beat.step) is some(slot)
    and (old @notes).count(note => note.slot == slot) < 8
    and not (old @notes).any(note => note.slot == slot and note.drum == drum)
  claim if is_wanted and slot_at(beat.step) is some(slot) {
    @notes == old @notes + [Note { drum, slot, layer: @layer, written_on: beat }]
  } else {
    @notes == old @notes
  }

  claim @is_recording == old @is_recording and @layer == old @layer

  if not @is_recording { return }
  slot = slot_at(beat.step) else return
  if @fullness(slot) >= most_notes { return }
  if @notes.any(note => note.slot == slot and note.drum == drum) { return }
  @notes.push(Note { drum, slot, layer: @layer, written_on: beat })
}

// Removes the latest layer that has any notes.
pub fn Looper.undo(edit self) {
  claim @notes == (old @notes).filter(note => (old @notes).any(other => other.layer > note.layer))
  claim @is_recording == old @is_recording and @layer == old @layer

  latest = @notes.last()?.layer else return
  @notes.retain(note => note.layer != latest)
}

pub fn Looper.clear(edit self) {
  claim @notes.is_empty() and @is_recording == old @is_recording and @layer == old @layer

  @notes.clear()
}

// `now` is the song's latest beat, if it's begun and not ended. The loop was silent before the step
// `playing_since`, so a note that was due then hasn't sounded.
pub fn Looper.move(edit self, direction: Direction, now: Beat?, playing_since: Int) {
  // Every note goes one step round, and keeps its drum, its layer and its place in the order.
  claim @notes.size == (old @notes).size
  claim every index, was in old @notes {
    @notes.get(index) is some(note)
      and note.slot == (was.slot + (if direction == :later { 1 } else { 31 })) % 32
      and note.drum == was.drum
      and note.layer == was.layer
      and note.written_on == was.written_on
  }

  // What has sounded this time round stays in the past, and nothing joins it there. A note is due
  // just once each time round, so none is doubled and none is dropped.
  claim every index, was in old @notes {
    every beat: Beat {
      if now is some(latest) and share_a_lap(beat, latest) and beat.step <= latest.step {
        if @notes[index].is_due(beat) {
          was.is_due(beat)
        } else {
          not was.is_due(beat) or beat.step < playing_since
        }
      }
    }
  }

  // In any other time round, a note is played where the picture shows it.
  claim every note in @notes {
    every beat: Beat {
      if not (now is some(latest) and share_a_lap(beat, latest)) { is_settled(note, beat) }
    }
  }

  // So it is in this one, if it was still to come and so is its new step.
  claim every index, was in old @notes {
    every beat: Beat {
      if now is some(latest)
          and share_a_lap(beat, latest)
          and beat.step > latest.step
          and was.is_due(beat)
          and slot_at(latest.step) is some(playing)
          and @notes[index].slot > playing {
        is_settled(@notes[index], beat)
      }
    }
  }

  claim @is_recording == old @is_recording and @layer == old @layer

  @notes = @notes.map(note => note.moved(direction, now, playing_since))
}

pub fn Looper.fullness(self, slot: Slot) -> Int { @notes.count(note => note.slot == slot) }

// What the loop presses on this beat, in order.
pub fn Looper.drums_at(self, beat: Beat) -> List<Drum> {
  claim result == @notes.filter(note => note.is_due(beat)).map(note => note.drum)

  @notes.filter(note => note.is_due(beat)).map(note => note.drum)
}

// The times round begin on step 16, and every 32 steps from there, of which each fifth is a rest.
spec fn lap_number(beat: Beat) -> Int { (beat.step + 16) / 32 }

spec fn share_a_lap(a: Beat, b: Beat) -> Bool {
  a.song == b.song and lap_number(a) == lap_number(b) and slot_at(a.step) is not none
}

spec fn is_in_later_lap(beat: Beat, written_on: Beat) -> Bool {
  beat.song != written_on.song or lap_number(beat) > lap_number(written_on)
}

// No move is holding the note back in this beat's time round.
spec fn is_settled(note: Note, beat: Beat) -> Bool {
  if note.hold is some(hold) and beat.place() is some((lap, _)) { hold.lap != lap }
}

// This carries the rule that a note is played once each time round, and is never echoed. However
// it's been moved, it's due on just one beat of each, beginning with the one after it was written.
pub proof fn a_note_is_due_once_each_lap(note: Note, beat: Beat, other: Beat) {
  require share_a_lap(beat, other)
  claim if note.is_due(beat) and note.is_due(other) { beat == other }
  claim is_in_later_lap(beat, note.written_on)
    == any due: Beat { share_a_lap(beat, due) and note.is_due(due) }

  if beat.place() is some((lap, _)) and is_in_later_lap(beat, note.written_on) {
    turn = Beat { song: beat.song, step: Step(lap.first_step + note.slot_in(lap)) }
    prove share_a_lap(beat, turn) and note.is_due(turn)
  }
}

// This says which beat that is, unless a move is holding the note back. `Looper.move` says when one
// can be.
pub proof fn a_settled_note_is_due_on_its_step(note: Note, beat: Beat) {
  require is_settled(note, beat)
  claim note.is_due(beat)
    == (slot_at(beat.step) == note.slot and is_in_later_lap(beat, note.written_on))
}

// Only where it's heard in the time round that's playing can differ.
pub proof fn earlier_then_later_puts_a_note_back(
  note: Note,
  first: Beat?,
  second: Beat?,
  since: Int,
) {
  spec back = note.moved(:earlier, first, since).moved(:later, second, since)
  claim Note { ..back, hold: note.hold } == note
}

// The next two are about drums and not notes, so they add that no other note doubles the drum. They
// hold only while no move is holding any note back, since that can put one drum on a step twice.

// A note's drum is pressed just once on each later beat that falls on its step.
pub proof fn a_settled_loop_presses_a_drum_once(looper: Looper, note: Note, beat: Beat) {
  require looper.notes.has(note) and slot_at(beat.step) == note.slot
  require is_in_later_lap(beat, note.written_on)
  require every other in looper.notes { is_settled(other, beat) }
  claim looper.drums_at(beat).count(drum => drum == note.drum) == 1

  prove every other in looper.notes {
    if other.is_due(beat) { other.slot == note.slot }
  }

  prove looper.notes.count(other => other.is_due(beat) and other.drum == note.drum)
    <= looper.notes.count(other => other.slot == note.slot and other.drum == note.drum)
}

// Nor is that drum pressed on that step until a whole time round after the note was written.
pub proof fn a_settled_loop_echoes_no_press(looper: Looper, note: Note, beat: Beat) {
  require looper.notes.has(note) and slot_at(beat.step) == note.slot
  require slot_at(note.written_on.step) == note.slot
  require every other in looper.notes { is_settled(other, beat) }
  require beat.song == note.written_on.song and -32 < beat.step - note.written_on.step < 32
  claim not looper.drums_at(beat).has(note.drum)
}

pub proof fn the_loop_rests_outside_verse_and_chorus(looper: Looper, beat: Beat) {
  require song.position(beat.step).section() is not (:verse | :chorus)
  claim looper.drums_at(beat).is_empty()
}

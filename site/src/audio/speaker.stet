// The page's only way to make a sound. It's a port so that claims can count the sounds, and tests
// can listen to them.
import ../rules/kit { Drum }
import ./band { Note }

// A click names its drum so that it comes from the right side of the stage.
pub type Sound = hit(Drum) | click(Drum)

pub port Speaker {
  // Gets the sounds ready, so that a first press doesn't wait for its own.
  prepare()

  // A browser allows sound only after a key, a click or the lift of a finger. This asks again.
  wake()

  // Whether the browser is holding the sound back. That's false if it has no sound at all.
  is_asleep() -> Bool

  // Waits for the sound to wake or fall asleep, which it never will if there's none.
  wait_for_change() within forever -> changed | never_will

  // Starts the sound at once.
  play(sound: Sound)

  // Has the band play a note after a delay.
  accompany(note: Note, delay_ms: Int)
}

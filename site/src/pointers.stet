// Which of the things that a mouse or a finger does are presses.
import ./audio/speaker { Speaker }
import ./rules/kit { Drum }
import ./session

// Whether the page is asking for a tap, which wakes the sound.
pub var needs_tap = false

pub fn watch_sound() {
  loop {
    @needs_tap = Speaker.is_asleep() and (@needs_tap or Window.matches_media("(pointer: coarse)"))
    if await Speaker.wait_for_change() != :changed { return }
  }
}

// A pen counts too, since a browser may allow it no sound until it lifts.
fn is_finger(event: PointerEvent) -> Bool { event.touch or event.pen }

fn would_sound_late(event: PointerEvent) -> Bool { is_finger(event) and Speaker.is_asleep() }

pub fn land_on(drum: Drum, event: PointerEvent) {
  // A finger presses a drum only if the sound is awake.
  claim before session.press(_) {
    not (event.touch or event.pen) or last Speaker.is_asleep returned false
  }

  // Nothing else keeps the main button from making its one press.
  claim event.button != 0 or Speaker.is_asleep returned true or session.press(drum) called
  claim session.press.calls.size <= 1

  if event.button == 0 and not would_sound_late(event) { session.press(drum) }
}

// These hear a pointer anywhere on the page.
pub fn land(event: PointerEvent) {
  if would_sound_late(event) { @needs_tap = true }
}

// When a mouse, a finger or an assistive tool presses a drum, and when the page asks for a tap.
import ../audio/speaker { Speaker }
import ../rules/kit { Drum }
import ../session/presses
import ./pointers { drum_under, is_finger }

// Whether the page is asking for a tap, which wakes the sound.
pub var needs_tap = false

pub fn watch_sound() {
  loop {
    @needs_tap = Speaker.is_asleep() and (@needs_tap or Window.matches_media("(pointer: coarse)"))
    if await Speaker.wait_for_change() != :changed { return }
  }
}

fn would_sound_late(event: PointerEvent) -> Bool { is_finger(event) and Speaker.is_asleep() }

pub fn ask_for_tap_if_asleep(event: PointerEvent) {
  if would_sound_late(event) { @needs_tap = true }
}

pub fn press_on_landing(drum: Drum, event: PointerEvent) {
  // A finger presses a drum only if the sound is awake.
  claim before presses.press(_) {
    not (event.touch or event.pen) or last Speaker.is_asleep returned false
  }

  // Nothing else keeps a finger or the main button from making its one press.
  claim event.button != 0
    or ((event.touch or event.pen) and Speaker.is_asleep returned true)
    or presses.press(drum) called
  claim presses.press.calls.size <= 1

  if event.button == 0 and not would_sound_late(event) { presses.press_and_record(drum) }
}

// A pointer made its press as it landed, so only a click that none led up to makes another. The
// drums can't hear their own clicks, or a browser would move a broad touch from one to the next.
pub fn press_on_click(event: PointerEvent) {
  claim presses.press.calls.size <= 1

  if pointers.take_finger_click(event) or pointers.take_mouse_click(event) { return }
  if drum_under(event.handle) is some(drum) { presses.press_and_record(drum) }
}

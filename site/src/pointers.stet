// Which of the things that a mouse, a finger or an assistive tool does are presses.
import browser
import ./audio/speaker { Speaker }
import ./fingers { is_finger, longest_click_delay_ms }
import ./rules/kit { Drum }
import ./session

// How far the mouse has got on its way to a click.
type Mouse = idle | down | lifted(time_stamp: F64)

var mouse = Mouse.idle

// Whether the page is asking for a tap, which wakes the sound.
pub var needs_tap = false

pub fn watch_sound() {
  loop {
    @needs_tap = Speaker.is_asleep() and (@needs_tap or Window.matches_media("(pointer: coarse)"))
    if await Speaker.wait_for_change() != :changed { return }
  }
}

fn would_sound_late(event: PointerEvent) -> Bool { is_finger(event) and Speaker.is_asleep() }

pub fn ask_for_tap_if_asleep(event: PointerEvent) {
  if would_sound_late(event) { @needs_tap = true }
}

pub fn land_on(drum: Drum, event: PointerEvent) {
  // A finger presses a drum only if the sound is awake.
  claim before session.press(_) {
    not (event.touch or event.pen) or last Speaker.is_asleep returned false
  }

  // Nothing else keeps a finger or the main button from making its one press.
  claim event.button != 0
    or ((event.touch or event.pen) and Speaker.is_asleep returned true)
    or session.press(drum) called
  claim session.press.calls.size <= 1

  if event.button == 0 and not would_sound_late(event) { session.press_and_record(drum) }
}

// These four hear the whole stage.
pub fn land(event: PointerEvent) {
  if event.button == 0 and not is_finger(event) { @mouse = :down }
}

pub fn lift(event: PointerEvent) {
  if is_finger(event) { return }
  @mouse = if event.button == 0 { :lifted(event.time_stamp) } else { :idle }
}

pub fn leave(event: PointerEvent) {
  if @mouse is :down and not is_finger(event) { @mouse = :idle }
}

// A pointer made its press as it landed, so only a click that none led up to makes another. The
// drums can't hear their own clicks, or a browser would move a broad touch from one to the next.
pub fn click(event: PointerEvent) {
  claim session.press.calls.size <= 1

  if fingers.take_own_click(event) { return }
  if is_from_mouse(event) {
    @mouse = :idle
  } else if drum_under(event) is some(drum) {
    session.press_and_record(drum)
  }
}

// A real mouse's click always has a count. An assistive tool's may have one or not, and may follow
// a mouse's events that the tool has made up.
fn is_from_mouse(click: PointerEvent) -> Bool {
  match @mouse {
    :idle => false
    :down => click.click_count > 0
    :lifted(time_stamp) => click.time_stamp - time_stamp < longest_click_delay_ms
  }
}

fn drum_under(event: PointerEvent) -> Drum? {
  target = try browser.event_of(event.handle)?.target?.as<Element>()
  Drum.from_name(try target.closest("[data-drum]")?.get_attribute("data-drum"))
}

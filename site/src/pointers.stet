// Which of the things that a mouse, a finger or an assistive tool does are presses.
import browser
import ./audio/speaker { Speaker }
import ./rules/kit { Drum }
import ./session

// Some lifts are never followed by a click, such as a sliding finger's. This goes by the events'
// own times, so a stall doesn't part a click from its lift.
const longest_click_delay_ms = 500.0

// How far the latest pointer has got on its way to a click.
type Pointer = idle | down | lifted(PointerEvent)

var pointer = Pointer.idle

// Whether the page is asking for a tap, which wakes the sound.
pub var needs_tap = false

pub fn watch_sound() {
  loop {
    @needs_tap = Speaker.is_asleep() and (@needs_tap or Window.matches_media("(pointer: coarse)"))
    if await Speaker.wait_for_change() != :changed { return }
  }
}

// A pen counts too, since a browser may allow it no sound until it lifts.
fn is_finger(event: PointerEvent) -> Bool { event.touch or event.pen }

fn would_sound_late(event: PointerEvent) -> Bool { is_finger(event) and Speaker.is_asleep() }

pub fn ask_for_tap_if_asleep(event: PointerEvent) {
  if would_sound_late(event) { @needs_tap = true }
}

pub fn land_on(drum: Drum, event: PointerEvent) {
  // A finger presses a drum only if the sound is awake.
  claim before session.press(_) {
    not (event.touch or event.pen) or last Speaker.is_asleep returned false
  }

  // Nothing else keeps a finger or the main button from making its one press.
  claim event.button != 0
    or ((event.touch or event.pen) and Speaker.is_asleep returned true)
    or session.press(drum) called
  claim session.press.calls.size <= 1

  if event.button == 0 and not would_sound_late(event) { session.press_and_record(drum) }
}

// These four hear the whole stage.
pub fn land(event: PointerEvent) {
  if event.button == 0 { @pointer = :down }
}

pub fn lift(event: PointerEvent) {
  @pointer = if event.button == 0 { :lifted(event) } else { :idle }
}

pub fn leave() {
  if @pointer is :down { @pointer = :idle }
}

// A pointer made its press as it landed, so only a click that none led up to makes another. The
// drums can't hear their own clicks, or a browser would move a broad touch from one to the next.
pub fn click(event: PointerEvent) {
  claim session.press.calls.size <= 1

  if is_from_pointer(event) {
    @pointer = :idle
  } else if drum_under(event) is some(drum) {
    session.press_and_record(drum)
  }
}

// A real pointer's click always has a count. An assistive tool's may have one or not, and may
// follow pointer events that the tool has made up.
fn is_from_pointer(click: PointerEvent) -> Bool {
  is_counted = click.click_count > 0
  match @pointer {
    :idle => false
    :down => is_counted
    :lifted(lift) => click.time_stamp - lift.time_stamp < longest_click_delay_ms
      and (is_counted or click.touch == lift.touch)
  }
}

fn drum_under(event: PointerEvent) -> Drum? {
  target = try browser.event_of(event.handle)?.target?.as<Element>()
  Drum.from_name(try target.closest("[data-drum]")?.get_attribute("data-drum"))
}

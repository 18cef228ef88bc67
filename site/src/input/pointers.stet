// What a pointer is, what it's on, and which clicks are its own. A pointer does its work before its
// click comes, so that click must do nothing more. drums.stet and buttons.stet do the work.
import browser
import ../rules/kit { Drum }

// Some lifts are never followed by a click, such as a sliding finger's. This goes by the events'
// own times, so a stall doesn't part a click from its lift.
const longest_click_delay_ms = 500.0

// When each kind of pointer last lifted, if its click may still come.
var finger_lifted_at: F64? = none
var mouse_lifted_at: F64? = none

// Until one has, a click that calls itself a finger's can only be an assistive tool's.
var has_finger_landed = false

var is_mouse_down = false

// A pen counts too, since a browser may allow it no sound until it lifts.
pub fn is_finger(event: PointerEvent) -> Bool { event.touch or event.pen }

pub fn drum_under(event: EventHandle) -> Drum? {
  Drum.from_name(try closest(event, "[data-drum]")?.get_attribute("data-drum"))
}

pub fn control_under(event: EventHandle) -> Element? { closest(event, "button, label") }

fn closest(event: EventHandle, selector: Str) -> Element? {
  browser.event_of(event)?.target?.as<Element>()?.closest(selector)
}

fn could_follow(click: PointerEvent, lifted_at: F64?) -> Bool {
  lifted_at is some(time) and click.time_stamp - time < longest_click_delay_ms
}

// Fingers are followed all over the page, since they work both the drums and the controls.
pub fn note_finger_down(event: PointerEvent) {
  if is_finger(event) { @has_finger_landed = true }
}

// A mouse's click comes straight after its lift, and mustn't be taken for a finger's.
pub fn note_finger_up(event: PointerEvent) {
  @finger_lifted_at = if is_finger(event) { event.time_stamp } else { none }
}

// Returns true if the click is a finger's, or can't be told from one. On a busy page, it can come
// after any number of other fingers have landed and lifted.
pub fn take_finger_click(click: PointerEvent) -> Bool {
  if is_finger(click) {
    // A browser that names one finger's click will name the rest.
    @finger_lifted_at = none
    return @has_finger_landed
  }

  // Others call every click a mouse's. But a real pointer's click always has a count.
  click.click_count > 0 and could_follow(click, @finger_lifted_at)
}

// The mouse is followed only over the stage, since it's the click that works a control.
pub fn note_mouse_down(event: PointerEvent) {
  if is_finger(event) or event.button != 0 { return }
  @is_mouse_down = true
  @mouse_lifted_at = none
}

pub fn note_mouse_up(event: PointerEvent) {
  if is_finger(event) { return }
  @is_mouse_down = false
  @mouse_lifted_at = if event.button == 0 { event.time_stamp } else { none }
}

pub fn note_mouse_leaving(event: PointerEvent) {
  if not is_finger(event) { @is_mouse_down = false }
}

// Returns true if the click is the mouse's, or can't be told from one. A real mouse's always has a
// count. An assistive tool's may have one or not, and may follow events that the tool has made up.
pub fn take_mouse_click(click: PointerEvent) -> Bool {
  is_own = (@is_mouse_down and click.click_count > 0) or could_follow(click, @mouse_lifted_at)
  if is_own {
    @is_mouse_down = false
    @mouse_lifted_at = none
  }

  is_own
}

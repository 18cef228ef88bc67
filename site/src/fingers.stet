// Which clicks are a finger's own, and so must do nothing more. On a busy page, such a click can
// come after any number of other fingers have landed and lifted.

// Some lifts are never followed by a click, such as a sliding finger's. This goes by the events'
// own times, so a stall doesn't part a click from its lift.
pub const longest_click_delay_ms = 500.0

// Until one has, a click that calls itself a finger's can only be an assistive tool's.
var has_landed = false

// When a finger last lifted, if its click may still come without saying whose it is.
var lifted_at: F64? = none

// A pen counts too, since a browser may allow it no sound until it lifts.
pub fn is_finger(event: PointerEvent) -> Bool { event.touch or event.pen }

// These two hear the whole page.
pub fn land(event: PointerEvent) {
  if is_finger(event) { @has_landed = true }
}

// A mouse's click comes straight after its lift, and mustn't be taken for a finger's.
pub fn lift(event: PointerEvent) {
  @lifted_at = if is_finger(event) { event.time_stamp } else { none }
}

// Returns whether the click is a finger's, or can't be told from one.
pub fn take_own_click(click: PointerEvent) -> Bool {
  if is_finger(click) {
    // A browser that names one finger's click will name the rest.
    @lifted_at = none
    return @has_landed
  }

  // Others call every click a mouse's. But a real pointer's click always has a count.
  lift_time = @lifted_at else return false
  click.click_count > 0 and click.time_stamp - lift_time < longest_click_delay_ms
}

// When a finger works a control. A browser sends a click only for a finger that's alone, so this
// follows each one from its landing to its lift, and leaves only the other clicks to the browser.
import browser
import ./pointers { control_under, is_finger }

const double_tap_ms = 500

// A finger that has moved less than this many pixels hasn't slid.
const wobble = 10.0

data Landing { control: Element, x: F64, y: F64 }

// `place` is where the control was before it was worked.
data Tap { control: Element, place: DOMRect, lifted_at: F64, handled_at: MonotonicTime }

// The fingers that are down on a control, by their ids.
var landings = Map<Int, Landing>()
var recent_taps: List<Tap> = []

// These two hear the whole page.
pub fn begin_tap(event: PointerEvent) {
  forget_tap(event)
  if not is_finger(event) or event.button != 0 { return }
  control = control_under(event.handle) else return
  @recent_taps.retain(tap => could_be_doubled(tap, event))

  // Stet drops the click of a double tap that finds another control, but knows nothing of a lift.
  if not is_available(control) or @recent_taps.any(tap => has_taken_place(control, tap)) { return }
  @landings[event.id] = Landing { control, x: event.client_x, y: event.client_y }
}

pub fn forget_tap(event: PointerEvent) { _ = @landings.swap_remove(event.id) }

// Each control hears these two. This returns whether the lift works the control.
pub fn finish_tap(event: PointerEvent) -> Bool {
  landing = @landings.get(event.id) else return false
  control = landing.control
  place = control.get_bounding_client_rect()
  if control_under(event.handle) != control or not is_available(control) { return false }
  if not lifts_on(place, landing, event) { return false }
  @recent_taps.push(Tap {
    control,
    place,
    lifted_at: event.time_stamp,
    handled_at: Clock.monotonic(),
  })

  true
}

// This returns whether the click works the control. A finger's doesn't, even on a switch.
pub fn screen_click(event: PointerEvent) -> Bool {
  is_spent = pointers.take_finger_click(event)
  if is_spent { event.prevent_default() }
  not is_spent
}

fn is_available(control: Element) -> Bool { not control.matches(":disabled, :has(:disabled)") }

// A browser gives a control a broad finger that lands just beside it.
fn lifts_on(place: DOMRect, landing: Landing, lift: PointerEvent) -> Bool {
  is_still = max((lift.client_x - landing.x).abs(), (lift.client_y - landing.y).abs()) < wobble
  holds(place, lift.client_x, lift.client_y)
    or (is_still and not holds(place, landing.x, landing.y))
}

fn holds(place: DOMRect, x: F64, y: F64) -> Bool {
  place.left <= x <= place.right and place.top <= y <= place.bottom
}

// A stall may part two taps, or keep the first one's work from being seen, so both times count.
fn could_be_doubled(tap: Tap, landing: PointerEvent) -> Bool {
  landing.time_stamp - tap.lifted_at < F64(double_tap_ms)
    or Clock.monotonic() - tap.handled_at < Duration.from_ms(double_tap_ms)
}

fn has_taken_place(control: Element, tap: Tap) -> Bool {
  (now, then) = (control.get_bounding_client_rect(), tap.place)
  control != tap.control
    and max(now.left, then.left) < min(now.right, then.right)
    and max(now.top, then.top) < min(now.bottom, then.bottom)
}

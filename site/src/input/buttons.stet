// Every control is one of these two views, which tell focus.stet when they've been used. A browser
// sends a click only for a finger that's alone, so they follow each finger from its landing to its
// lift, and leave only the other clicks to the browser.
import browser
import ./focus
import ./pointers { control_under, is_finger }

const double_tap_ms = 500

// A finger that has moved less than this many pixels hasn't slid.
const wobble = 10.0

data Landing { control: Element, x: F64, y: F64 }

// `place` is where the control was before it was worked.
data Tap { control: Element, place: DOMRect, lifted_at: F64, handled_at: MonotonicTime }

// The fingers that are down on a control, by their ids.
var landings = Map<Int, Landing>()
var recent_taps: List<Tap> = []

// `is_main` marks the button that does what Space does.
pub view Button(children: view(), is_main: Bool = false, on.press, ...button) {
  <button
    ...
    on.pointerup={if finish_tap(event) { on.press() }}
    on.click={
      if pointers.take_finger_click(event) { event.prevent_default() } else { on.press() }
      if is_main { focus.allow_enter(event) } else { focus.give_space_back() }
    }
  >
    children()
  </button>
}

pub view Switch(
  children: view(),
  is_on: Bool,
  is_disabled: Bool = false,
  shortcut: Str? = none,
  on.switch: Bool,
  ...label,
) {
  <label
    ...
    role="presentation"
    on.pointerup={if finish_tap(event) { on.switch(not is_on) }}
    on.click={if pointers.take_finger_click(event) { event.prevent_default() }}
  >
    <input
      type="checkbox"
      role="switch"
      aria-keyshortcuts={shortcut}
      checked={is_on}
      disabled={is_disabled}
      on.change={
        on.switch(checked)
        focus.give_space_back()
      }
    />
    children()
  </label>
}

// These two hear the whole page.
pub fn begin_tap(event: PointerEvent) {
  forget_tap(event)
  if not is_finger(event) or event.button != 0 { return }
  control = control_under(event.handle) else return
  @recent_taps.retain(tap => could_be_doubled(tap, event))

  // Stet drops the click of a double tap that finds another control, but knows nothing of a lift.
  if not is_available(control) or @recent_taps.any(tap => has_taken_place(control, tap)) { return }
  @landings[event.id] = Landing { control, x: event.client_x, y: event.client_y }
}

pub fn forget_tap(event: PointerEvent) { _ = @landings.swap_remove(event.id) }

// Returns true if the lift works the control.
fn finish_tap(event: PointerEvent) -> Bool {
  landing = @landings.get(event.id) else return false
  control = landing.control
  place = control.get_bounding_client_rect()
  if control_under(event.handle) != control or not is_available(control) { return false }
  if not lifts_on(place, landing, event) { return false }
  @recent_taps.push(Tap {
    control,
    place,
    lifted_at: event.time_stamp,
    handled_at: Clock.monotonic(),
  })

  true
}

fn is_available(control: Element) -> Bool { not control.matches(":disabled, :has(:disabled)") }

// A browser gives a control a broad finger that lands just beside it.
fn lifts_on(place: DOMRect, landing: Landing, lift: PointerEvent) -> Bool {
  is_still = max((lift.client_x - landing.x).abs(), (lift.client_y - landing.y).abs()) < wobble
  holds(place, lift.client_x, lift.client_y)
    or (is_still and not holds(place, landing.x, landing.y))
}

fn holds(place: DOMRect, x: F64, y: F64) -> Bool {
  place.left <= x <= place.right and place.top <= y <= place.bottom
}

// A stall may part two taps, or keep the first one's work from being seen, so both times count.
fn could_be_doubled(tap: Tap, landing: PointerEvent) -> Bool {
  landing.time_stamp - tap.lifted_at < F64(double_tap_ms)
    or Clock.monotonic() - tap.handled_at < Duration.from_ms(double_tap_ms)
}

fn has_taken_place(control: Element, tap: Tap) -> Bool {
  (now, then) = (control.get_bounding_client_rect(), tap.place)
  control != tap.control
    and max(now.left, then.left) < min(now.right, then.right)
    and max(now.top, then.top) < min(now.bottom, then.bottom)
}

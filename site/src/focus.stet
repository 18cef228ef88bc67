// Whether Space goes to the control that has the focus. Having it isn't enough, since a browser
// gives the focus to whatever a pointer goes down on, even if no click follows.
import browser

// The control that last took the focus. It takes it again each time the window comes to the front.
var holder: Element? = none

// The keyboard has reached that control, and hasn't yet used it.
pub var takes_space = false

pub fn control_under(event: EventHandle) -> Element? {
  browser.event_of(event)?.target?.as<Element>()?.closest("button, label")
}

pub fn arrive(event: EventHandle) {
  control = control_under(event)
  if control == @holder { return }
  @holder = control
  @takes_space = control is not none
}

// This comes just before the browser moves the focus for a mouse or a tap.
pub fn point(event: PointerEvent) {
  @holder = control_under(event.handle)
  @takes_space = false
}

pub fn give_space_back() { @takes_space = false }

// Keeps the browser from working a control with a key that isn't meant for it.
pub fn screen_key(event: KeyEvent) {
  if event.key == "Tab" and not (event.ctrl or event.meta or event.alt) { @holder = none }
  if event.code == "Space" and not @takes_space { event.prevent_default() }
}

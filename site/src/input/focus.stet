// Which keys go to the control that has the focus. Having it isn't enough, since a browser gives it
// to whatever a pointer goes down on, even if no click follows.
import browser
import ../session/looping
import ./pointers { control_under }

// A control takes Space only until it's used, and no key at all if it was only pointed at.
type Standing = unused | used | pointed_at

// The control that last took the focus. It takes it again each time the window comes to the front.
var holder: Element? = none
var standing = Standing.pointed_at

pub live takes_space = @standing == :unused
pub live takes_enter = @standing != :pointed_at

pub fn arrive(event: EventHandle) {
  control = control_under(event)
  if control == @holder { return }
  @holder = control
  @standing = if control is none { :pointed_at } else { :unused }
}

// This comes just before the browser moves the focus for a mouse or a tap.
pub fn point(event: PointerEvent) {
  @holder = control_under(event.handle)
  @standing = :pointed_at
}

pub fn give_space_back() {
  if @standing == :unused { @standing = :used }
}

// Enter may repeat the main button however that was worked, since it does no more than Space.
pub fn allow_enter(click: PointerEvent) {
  if control_under(click.handle) is some(control) and control == @holder { @standing = :used }
}

// Whichever control Tab goes to is unused, even if it's the one that had the focus last.
pub fn note_key(event: KeyEvent) {
  if event.key == "Tab" and not (event.ctrl or event.meta or event.alt) { @holder = none }
}

// Keeps the browser from working a control with a key that isn't meant for it. It would do that as
// Space comes up too, if a pointer were holding the control down.
pub fn screen_key(event: KeyEvent) {
  if (event.code == "Space" and not @takes_space) or (event.key == "Enter" and not @takes_enter) {
    event.prevent_default()
  }
}

// A button loses the focus while it's unavailable, as Clear does once it's been used.
task return_to_holder {
  run while looping.can_change

  await next_draw()
  if @standing == :used and @holder?.as<HTMLElement>() is some(control) { control.focus() }
}

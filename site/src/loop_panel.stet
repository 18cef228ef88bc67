// What's in the loop, and its controls.
import ./session

pub view LoopPanel() {
  live notes = session.looper.notes.size

  <div class="loop" role="group" aria-label="The loop">
    <p id="loop-size">
      "Loop: " if @notes == 0 { "empty" } else { {@notes.with_noun("note", "notes")} }
    </p>
    <label>
      <input
        type="checkbox"
        role="switch"
        aria-keyshortcuts="Z"
        checked={session.looper.is_recording}
        disabled={session.is_demo}
        on.change={
          session.set_recording(checked)
          give_space_back()
        }
      />
      <span>"Record" <kbd aria-hidden="true">"Z"</kbd></span>
    </label>
    <EraseButton label="Undo" shortcut="Backspace" on.press={session.undo_layer()}/>
    <EraseButton label="Clear" on.press={session.clear_loop()}/>
  </div>
}

view EraseButton(label: Str, shortcut: Str? = none, on.press) {
  <button
    aria-keyshortcuts={shortcut}
    disabled={not session.can_erase}
    on.click={
      on.press()
      give_space_back()
    }
  >
    {label}
    if shortcut is some(name) { <kbd aria-hidden="true">{name}</kbd> }
  </button>
}

// A control that kept the focus would take Space for itself.
fn give_space_back() { Window.focus("play") }

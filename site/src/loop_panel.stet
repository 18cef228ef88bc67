// What's in the loop, and its controls.
import ./input/buttons { Button, Switch }
import ./rules/looper { Direction, Slot, most_notes, slots }
import ./session/looping
import ./session/playback

pub view LoopPanel() {
  live notes = looping.looper.notes.size

  <div
    class="loop"
    class.recording={looping.looper.is_recording}
    role="group"
    aria-label="The loop"
  >
    <p id="loop-size">
      "Loop: " if @notes == 0 { "empty" } else { {@notes.with_noun("note", "notes")} }
    </p>
    <LoopButton class="earlier" label="Earlier" shortcut={:left} on.press={move(:earlier)}/>
    <Steps/>
    <LoopButton class="later" label="Later" shortcut={:right} on.press={move(:later)}/>
    <Switch
      class="record"
      shortcut="Z"
      is_on={looping.looper.is_recording}
      is_disabled={playback.is_demo}
      on.switch={looping.set_recording(value)}
    >
      <span>"Record" <kbd aria-hidden="true">"Z"</kbd></span>
    </Switch>
    <LoopButton class="undo" label="Undo" shortcut={:backspace} on.press={undo()}/>
    <LoopButton class="clear" label="Clear" on.press={clear()}/>
  </div>
}

// Each step is a bar, which is as tall as the step is full.
view Steps() {
  live fullness = List.filled_by(slots, slot => looping.looper.fullness(Slot(slot)))

  <div class="steps" aria-hidden="true">
    for slot, notes in @fullness key slot {
      <div class="step" class.playing={looping.playing_slot == slot}>
        if notes > 0 {
          <div style.height="{F64(notes * 100) / F64(most_notes)}%"></div>
        }
      </div>
    }
  </div>
}

table Shortcut | spoken: Str  | cap: Str {
  left         | "ArrowLeft"  | "←"
  right        | "ArrowRight" | "→"
  backspace    | "Backspace"  | "Backspace"
}

view LoopButton(label: Str, shortcut: Shortcut? = none, on.press, ...button) {
  <Button
    ...
    aria-keyshortcuts={shortcut?.spoken}
    disabled={not looping.can_change}
    on.press={on.press()}
  >
    {label}
    if shortcut is some(shown) { <kbd aria-hidden="true">{shown.cap}</kbd> }
  </Button>
}

// These have names so that app.stet can claim that no other control moves a note or takes one away.
fn move(direction: Direction) { looping.move(direction) }
fn undo() { looping.undo_layer() }
fn clear() { looping.clear() }

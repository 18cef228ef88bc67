import ./audio/speaker { Speaker }
import ./audio/web_speaker { WebSpeaker }
import ./controls { Controls }
import ./input/buttons
import ./input/drums
import ./input/focus
import ./input/pointers
import ./loop_panel { LoopPanel }
import ./rules/kit { Drum }
import ./rules/looper { Looper }
import ./rules/show { Show }
import ./session
import ./stage { Stage }

with Speaker = WebSpeaker {}

// No drum sounds unless it's been pressed, by a person, the loop or the demo.
claim never uses Speaker.play except [session.press]

// Nor does a hand move, or a miss count.
claim never uses Show.play except [session.press]

// Only the song's clock brings an arm nearer, and only starting the song takes one away.
claim never uses Show.advance except [session.keep_time]
claim never uses Show.start except [session.start]

claim never uses session.start except [
  controls.start_over,
  controls.watch_demo,
  session.play_or_pause,
]

// A fresh show would free every hand, and forget every miss.
claim never uses Show.new except [session.first_show]

// Only the player's own presses are recorded, so the loop never records itself or the demo.
claim never uses Looper.write except [session.press_and_record]

claim never uses session.press_and_record except [
  handle_key,
  drums.press_on_landing,
  drums.press_on_click,
]

// Nor is any of the player's presses left out of it.
claim never uses session.press except [session.press_and_record, session.keep_time]

// Record goes off by itself only as the song starts or ends.
claim never uses Looper.set_recording except [session.set_recording, session.start, session.finish]

// Only Undo and Clear take a note away. A fresh loop would have lost them all.
claim never uses Looper.undo except [session.undo_layer]
claim never uses Looper.clear except [session.clear_loop]
claim never uses session.undo_layer except [handle_key, loop_panel.undo]
claim never uses session.clear_loop except [loop_panel.clear]
claim never uses Looper.new except [session.first_looper]

// Only Earlier and Later move a note.
claim never uses Looper.move except [session.move_loop]
claim never uses session.move_loop except [handle_key, loop_panel.move]

task tend_sound {
  Speaker.prepare()
  await drums.watch_sound()
}

fn handle_key(event: KeyEvent) {
  focus.note_key(event)
  focus.screen_key(event)
  if event.ctrl or event.meta or event.alt { return }
  if Drum.for_key(event.code) is some(drum) {
    event.prevent_default()
    if not event.repeat { session.press_and_record(drum) }
  } else if event.code == "KeyZ" {
    use_loop_key(event, () => session.set_recording(not session.looper.is_recording))
  } else if event.code == "Backspace" {
    use_loop_key(event, () => session.undo_layer())
  } else if event.code == "ArrowLeft" {
    use_loop_key(event, () => session.move_loop(:earlier))
  } else if event.code == "ArrowRight" {
    use_loop_key(event, () => session.move_loop(:later))
  } else if event.code == "Space" and (event.target_is_self or not focus.takes_space) {
    event.prevent_default()
    if not event.repeat { session.play_or_pause() }
  }
}

fn use_loop_key(event: KeyEvent, act: fn()) {
  event.prevent_default()
  if event.repeat { return }
  act()
  focus.give_space_back()
}

view Page() {
  <main
    class="dark"
    class.pointed={not focus.takes_enter}
    on.keydown={handle_key(event)}
    on.keyup={focus.screen_key(event)}
    on.focusin={focus.arrive(event.handle)}
    on.mousedown={focus.point(event)}
    // No call here reads what another one changes, so their order doesn't matter.
    on.pointerdown={
      focus.give_space_back()
      pointers.note_finger_down(event)
      buttons.begin_tap(event)
      drums.ask_for_tap_if_asleep(event)
    }
    // Nor does it here. But the control has to hear the lift first, as it does, being inside.
    on.pointerup={
      pointers.note_finger_up(event)
      buttons.forget_tap(event)
      Speaker.wake()
    }
    on.pointercancel={buttons.forget_tap(event)}
    // When it's busy, Chromium may take a sliding finger for a scroll in spite of app.css.
    on.touchmove={event.prevent_default()}
  >
    <header>
      <h1>"One " <span>"More "</span> <span>"Arm"</span></h1>
      if session.show.phase != :warm_up { <Score/> }
    </header>
    <div
      class="scene"
      class.recording={session.looper.is_recording}
      role="presentation"
      on.pointerdown={pointers.note_mouse_down(event)}
      on.pointerup={pointers.note_mouse_up(event)}
      on.pointerleave={pointers.note_mouse_leaving(event)}
      on.click={drums.press_on_click(event)}
    >
      <Stage/>
    </div>
    <div class="wake-hint" role="status">
      if drums.needs_tap { <p>"Tap to wake the kit"</p> }
    </div>
    <div class="over-stage"><p class="turn-hint">"Turn sideways for bigger drums."</p></div>
    <LoopPanel/>
    <Controls/>
  </main>
}

view Score() {
  <dl class="score">
    <div><dt>"Hits"</dt><dd>{session.show.score.clean.with_commas()}</dd></div>
    <div><dt>"Misses"</dt><dd>{session.show.score.clicks.with_commas()}</dd></div>
  </dl>
}

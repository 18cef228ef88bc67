import ./audio/speaker { Speaker }
import ./audio/web_speaker { WebSpeaker }
import ./controls { Controls }
import ./input/buttons
import ./input/drums
import ./input/focus
import ./input/pointers
import ./loop_panel { LoopPanel }
import ./rules/kit { Drum }
import ./rules/looper { Looper }
import ./rules/show { Show }
import ./session/conductor
import ./session/looping
import ./session/playback
import ./session/presses
import ./stage { Stage }

with Speaker = WebSpeaker {}

// No drum sounds unless it's been pressed, by a person, the loop or the demo.
claim never uses Speaker.play except [presses.press]

// Nor does a hand move, or a miss count.
claim never uses Show.play except [presses.press]

// Only the song's clock brings an arm nearer, and only starting the song takes one away.
claim never uses Show.advance except [conductor.keep_time]
claim never uses Show.start except [conductor.start]

claim never uses conductor.start except [
  controls.start_over,
  controls.watch_demo,
  conductor.play_or_pause,
]

// Nothing but the conductor pauses the song, times it, ends a demo or brings the loop in.
claim never uses playback.set_paused except [conductor.play_or_pause, conductor.pause_when_hidden]
claim never uses playback.set_step_due_at except [conductor.keep_time]
claim never uses playback.end_demo except [conductor.take_over, conductor.finish]
claim never uses looping.play_from except [conductor.start, conductor.take_over]

// A fresh show would free every hand, and forget every miss.
claim never uses Show.new except [playback.first_show]

// Only the player's own presses are recorded, so the loop never records itself or the demo.
claim never uses Looper.write except [presses.press_and_record]

claim never uses presses.press_and_record except [
  handle_key,
  drums.press_on_landing,
  drums.press_on_click,
]

// Nor is any of the player's presses left out of it.
claim never uses presses.press except [presses.press_and_record, conductor.keep_time]

// Record goes off by itself only as the song starts or ends.
claim never uses Looper.set_recording except [
  looping.set_recording,
  conductor.start,
  conductor.finish,
]

// Only Undo and Clear take a note away. A fresh loop would have lost them all.
claim never uses Looper.undo except [looping.undo_layer]
claim never uses Looper.clear except [looping.clear]
claim never uses looping.undo_layer except [handle_key, loop_panel.undo]
claim never uses looping.clear except [loop_panel.clear]
claim never uses Looper.new except [looping.first_looper]

// Only Earlier and Later move a note.
claim never uses Looper.move except [looping.move]
claim never uses looping.move except [handle_key, loop_panel.move]

task tend_sound {
  Speaker.prepare()
  await drums.watch_sound()
}

fn handle_key(event: KeyEvent) {
  focus.note_key(event)
  focus.screen_key(event)
  if event.ctrl or event.meta or event.alt { return }
  if Drum.for_key(event.code) is some(drum) {
    event.prevent_default()
    if not event.repeat { presses.press_and_record(drum) }
  } else if event.code == "KeyZ" {
    use_loop_key(event, () => looping.set_recording(not looping.looper.is_recording))
  } else if event.code == "Backspace" {
    use_loop_key(event, () => looping.undo_layer())
  } else if event.code == "ArrowLeft" {
    use_loop_key(event, () => looping.move(:earlier))
  } else if event.code == "ArrowRight" {
    use_loop_key(event, () => looping.move(:later))
  } else if event.code == "Space" and (event.target_is_self or not focus.takes_space) {
    event.prevent_default()
    if not event.repeat { conductor.play_or_pause() }
  }
}

fn use_loop_key(event: KeyEvent, act: fn()) {
  event.prevent_default()
  if event.repeat { return }
  act()
  focus.give_space_back()
}

view Page() {
  <main
    class="dark"
    class.pointed={not focus.takes_enter}
    on.keydown={handle_key(event)}
    on.keyup={focus.screen_key(event)}
    on.focusin={focus.arrive(event.handle)}
    on.mousedown={focus.point(event)}
    // No call here reads what another one changes, so their order doesn't matter.
    on.pointerdown={
      focus.give_space_back()
      pointers.note_finger_down(event)
      buttons.begin_tap(event)
      drums.ask_for_tap_if_asleep(event)
    }
    // Nor does it matter here. A control has already heard the lift by now, as it must.
    on.pointerup={
      pointers.note_finger_up(event)
      buttons.forget_tap(event)
      Speaker.wake()
    }
    on.pointercancel={buttons.forget_tap(event)}
    // When it's busy, Chromium may take a sliding finger for a scroll in spite of app.css.
    on.touchmove={event.prevent_default()}
  >
    <header>
      <h1>"One " <span>"More "</span> <span>"Arm"</span></h1>
      if playback.show.phase != :warm_up { <Score/> }
    </header>
    <div
      class="scene"
      class.recording={looping.looper.is_recording}
      role="presentation"
      on.pointerdown={pointers.note_mouse_down(event)}
      on.pointerup={pointers.note_mouse_up(event)}
      on.pointerleave={pointers.note_mouse_leaving(event)}
      on.click={drums.press_on_click(event)}
    >
      <Stage/>
    </div>
    <div class="wake-hint" role="status">
      if drums.needs_tap { <p>"Tap to wake the kit"</p> }
    </div>
    <div class="over-stage"><p class="turn-hint">"Turn sideways for bigger drums."</p></div>
    <LoopPanel/>
    <Controls/>
  </main>
}

view Score() {
  <dl class="score">
    <div><dt>"Hits"</dt><dd>{playback.show.score.clean.with_commas()}</dd></div>
    <div><dt>"Misses"</dt><dd>{playback.show.score.clicks.with_commas()}</dd></div>
  </dl>
}

// Starts, pauses and times the song, and tells the band, the loop and the picture as it goes.
import ../audio/speaker { Speaker }
import ../demo
import ../rules/looper { Beat }
import ../rules/song { Step, step_ms }
import ./animation
import ./backing
import ./clock
import ./looping
import ./playback
import ./presses { press_all }

pub fn start(as_demo: Bool = false) {
  Speaker.wake()
  rewind(as_demo)
}

// This is apart from `start` because no claim can see what the speaker changes.
fn rewind(as_demo: Bool) {
  claim looping.looper.notes == old looping.looper.notes
  claim looping.looper.is_recording == (old looping.looper.is_recording and not as_demo)

  playback.rewind(as_demo)
  if as_demo { looping.stop_recording() }
  looping.play_from(0)
  backing.rewind()
}

// The song goes on from where the demo had got to, with the arms that it's grown.
pub fn take_over() {
  claim identical(playback.show, old playback.show)

  playback.end_demo()
  if playback.show.phase is :song(step) { looping.play_from(step + 1) }
}

pub fn play_or_pause() {
  // Pausing and resuming take neither of the ways to a fresh show.
  claim if old playback.show.phase is :song(_) {
    start never called and playback.first_show never called
  }

  if playback.show.phase is :song(_) {
    playback.set_paused(not playback.is_paused)
  } else {
    start()
  }

  Speaker.wake()
}

task keep_time {
  run while playback.is_playing
  restart on playback.songs_started

  var now = clock.read()
  animation.catch_up(now)
  backing.cue(0, 0)
  var due = Int(now)
  while playback.is_playing {
    // Each step is timed from when the last was due, so lateness doesn't add up. But after a stall
    // the song carries on from where it was, and doesn't rush to catch up.
    playback.set_step_due_at(if Int(now) - due < step_ms { due } else { Int(now) })
    due = playback.step_due_at + step_ms
    backing.cue(1, due - now)
    animation.animate()
    await sleep(Duration.from_ms(due - now))
    animation.catch_up(clock.read())
    advance()

    // The step's presses have taken some of the time until the next.
    now = clock.read()
  }
}

fn advance() {
  // The song presses no drum by itself, except for the demo or the loop.
  claim if not old playback.is_demo and old looping.looper.notes.is_empty() {
    presses.press never called
  }

  // Outside the demo, each step presses the loop's drums for that step and no others.
  claim if not old playback.is_demo
      and old playback.show.phase is :song(last)
      and Step.of(last + 1) is some(step) {
    press_all((old looping.looper).drums_at(Beat { song: old playback.songs_started, step })) called
  }

  claim press_all.calls.size <= 1
  claim never uses presses.press except [press_all]

  arms_grown = playback.show.growths.size
  playback.advance()
  if playback.show.growths.size > arms_grown { animation.sprout_arm() }
  beat = playback.current_beat() else return finish()
  drums = if playback.is_demo {
    demo.drums_at(song.position(beat.step))
  } else {
    looping.looper.drums_at(beat)
  }

  press_all(drums)
}

fn finish() {
  playback.end_demo()
  looping.stop_recording()
}

task pause_when_hidden {
  run while playback.is_playing

  while Window.is_visible() { await Window.wait_for(["visibilitychange"]) }
  playback.set_paused(true)
}

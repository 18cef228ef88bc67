// The page's loop: what a press writes in it, and what its controls do.
import ../rules/arm { Millis }
import ../rules/kit { Drum }
import ../rules/looper { Beat, Direction, Looper, nearest_step, slot_at }
import ./playback

// This has a name so that app.stet can claim that nothing else makes a loop.
fn first_looper() -> Looper { Looper() }

pub var looper = first_looper()

// The loop has played this song since this step, which is the first unless a demo was taken over.
var playing_since = 0

pub live can_change = not playback.is_demo and not @looper.notes.is_empty()

pub live playing_slot = match playback.show.phase {
  :song(step) if not playback.is_paused and not playback.is_demo => slot_at(step)
  else => none
}

pub fn record(drum: Drum, time: Millis) {
  // Just while the song is playing, the press is offered to the loop on its nearest sixteenth.
  claim if old playback.show.phase is :song(current)
      and not old playback.is_paused
      and nearest_step(current, time - old playback.step_due_at) is some(step) {
    Looper.write(_, drum, Beat { song: old playback.songs_started, step }) called
      and Looper.write.calls.size == 1
  } else {
    identical(@looper, old @looper)
  }

  :song(current) = playback.show.phase else return
  if playback.is_paused { return }
  step = nearest_step(current, time - playback.step_due_at) else return
  @looper.write(drum, playback.beat_at(step))
}

pub fn set_recording(is_on: Bool) {
  claim identical(playback.show, old playback.show)
  claim if old playback.is_demo { identical(@looper, old @looper) }

  if not playback.is_demo { @looper.set_recording(is_on) }
}

pub fn undo_layer() {
  claim identical(playback.show, old playback.show)
  claim if old playback.is_demo { identical(@looper, old @looper) }

  if not playback.is_demo { @looper.undo() }
}

pub fn clear() {
  claim identical(playback.show, old playback.show)
  claim if old playback.is_demo { identical(@looper, old @looper) }

  if not playback.is_demo { @looper.clear() }
}

pub fn move(direction: Direction) {
  claim identical(playback.show, old playback.show)
  claim playback.is_paused == old playback.is_paused
    and playback.step_due_at == old playback.step_due_at
  claim if old playback.is_demo {
    identical(@looper, old @looper)
  } else {
    Looper.move.calls.size == 1
  }

  // The loop is told where the song is, even in a pause.
  claim before Looper.move(_, way, latest, _) {
    way == direction and match old playback.show.phase {
      :song(step) => latest == Beat { song: old playback.songs_started, step }
      else => latest is none
    }
  }

  if not playback.is_demo {
    @looper.move(direction, playback.current_beat(), @playing_since)
  }
}

// These two are for the conductor, and work even in a demo.
pub fn play_from(step: Int) { @playing_since = step }

pub fn stop_recording() {
  claim not @looper.is_recording and @looper.notes == old @looper.notes

  @looper.set_recording(false)
}

// Where the show has got to. presses.stet plays it, conductor.stet moves it on, and the rest of the
// page only reads it.
import ../rules/arm { Press }
import ../rules/drummer { Outcome }
import ../rules/looper { Beat }
import ../rules/show { Show }
import ../rules/song { Step }

// This has a name so that app.stet can claim that nothing else makes a show.
fn first_show() -> Show { Show() }

pub var show = first_show()
pub var is_paused = false
pub var is_demo = false
pub var songs_started = 0

// When the song's current step was due.
pub var step_due_at = 0

pub live is_playing = @show.phase is :song(_) and not @is_paused
pub live section = @show.position().map(position => position.section())

pub fn beat_at(step: Step) -> Beat { Beat { song: @songs_started, step } }

// This is none in the warm-up and the encore, but not in a pause.
pub fn current_beat() -> Beat? {
  if @show.phase is :song(step) { beat_at(step) } else { none }
}

pub fn play(press: Press) -> Outcome {
  claim @show.round.presses.last() == press

  @show.play(press)
}

pub fn rewind(as_demo: Bool) {
  @show.start()
  @is_paused = false
  @is_demo = as_demo
  @songs_started += 1
}

pub fn advance() { @show.advance() }
pub fn set_step_due_at(time: Int) { @step_due_at = time }
pub fn set_paused(is_paused: Bool) { @is_paused = is_paused }
pub fn end_demo() { @is_demo = false }

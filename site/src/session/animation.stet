// What's moving in the picture, and when a frame is drawn. No press or step is timed by it.
import ../picture/timing { settle_ms }
import ../rules/arm { Arm, Millis, Press }
import ../rules/drummer { Outcome }
import ../rules/song { step_ms }
import ./clock
import ./looping
import ./playback

// What a press leaves in the picture has gone after this long.
const trace_ms = 900

// A frame that takes longer than this is a slow one.
const smooth_frame_ms = 20

// `hand_was` is the arm that made a clean hit, as it was just before.
pub data Stroke { key id: Int, press: Press, outcome: Outcome, hand_was: Arm? }

// The time that the picture shows, and the presses whose effects can still be seen then.
pub var shown_time: Millis = 0
pub var strokes: List<Stroke> = []
var stroke_count = 0

// When the latest arm grew.
pub var grown_at: Millis = 0

pub fn age(stroke: Stroke) -> Int { Int(@shown_time) - stroke.press.time }

// Each press, step and frame brings the picture up to its own time.
pub fn catch_up(time: Millis) {
  @shown_time = time
  faded = Int(time) - trace_ms
  @strokes.retain(stroke => stroke.press.time > faded)
}

pub fn add_stroke(press: Press, outcome: Outcome, hand_was: Arm?) {
  claim identical(playback.show, old playback.show)

  catch_up(press.time)
  @stroke_count += 1
  @strokes.push(Stroke { id: @stroke_count, press, outcome, hand_was })
}

pub fn sprout_arm() { @grown_at = @shown_time }

// This stops once the picture has settled, so that an idle page draws no frames.
pub action animate() {
  restart if running

  until = Int(@shown_time) + settle_ms
  while @shown_time < until {
    _ = await Window.next_frame()
    time = clock.read()

    // The browser has been drawing the picture since that last caught up.
    if not would_hold_up_loop(time, last_frame_ms: Int(time) - @shown_time) { catch_up(time) }
  }
}

// A browser that's behind with its frames keeps timers waiting, and a step that's late leaves the
// hands too little time for the next. So on a slow device, the picture gives way to the loop.
fn would_hold_up_loop(time: Millis, last_frame_ms: Int) -> Bool {
  if looping.playing_slot is none or looping.looper.notes.is_empty() { return false }
  drawn_by = Int(time) + (if last_frame_ms > smooth_frame_ms { last_frame_ms } else { 0 })
  drawn_by >= playback.step_due_at + step_ms
}

// What's happening on the stage, and the ways to change it.
import ./audio/band
import ./audio/speaker { Sound, Speaker }
import ./demo
import ./picture/timing { settle_ms }
import ./rules/arm { Arm, Millis, Press }
import ./rules/drummer { Drummer, Outcome }
import ./rules/kit { Drum }
import ./rules/looper { Beat, Direction, Looper, nearest_step, slot_at }
import ./rules/show { Show }
import ./rules/song { Step, step_ms }

// What a press leaves in the picture has gone after this long.
const trace_ms = 900

// A frame that takes longer than this is a slow one.
const smooth_frame_ms = 20

// `hand_was` is the arm that made a clean hit, as it was just before.
pub data Stroke { key id: Int, press: Press, outcome: Outcome, hand_was: Arm? }

// These have names so that app.stet can claim that nothing else makes a show or a loop.
fn first_show() -> Show { Show() }
fn first_looper() -> Looper { Looper() }

pub var show = first_show()
pub var looper = first_looper()
pub var is_paused = false
pub var has_band = true
pub var is_demo = false
var songs_started = 0

// The loop joined this song on this step, which is the first unless a demo was taken over.
var loop_joined_on = 0

// When the song's current step was due.
var step_due_at = 0

// The band has been given its notes for this many steps of the song.
var steps_cued = 0

pub live is_playing = @show.phase is :song(_) and not @is_paused
pub live can_change_loop = not @is_demo and not @looper.notes.is_empty()

pub live playing_slot = match @show.phase {
  :song(step) if not @is_paused and not @is_demo => slot_at(step)
  else => none
}

pub live section = @show.position().map(position => position.section())

// The time that the picture shows, and the presses whose effects can still be seen then.
pub var now: Millis = 0
pub var strokes: List<Stroke> = []
var stroke_count = 0

// When the latest arm grew.
pub var grown_at: Millis = 0

pub fn age(stroke: Stroke) -> Int { Int(@now) - stroke.press.time }

// The player's own presses come this way, and the loop's and the demo's don't.
pub fn press_and_record(drum: Drum) {
  claim press(drum) called and press.calls.size == 1 and record(drum) called

  // The sound comes first, and it's the same drum that's written.
  claim before Looper.write(_, written, _) { written == drum and press(drum) returned _ }

  press(drum)
  record(drum)
}

fn record(drum: Drum) {
  // Just while the song is playing, the press is offered to the loop on its nearest sixteenth.
  claim if old @show.phase is :song(current)
      and not old @is_paused
      and nearest_step(current, old @now - old @step_due_at) is some(step) {
    Looper.write(_, drum, Beat { song: old @songs_started, step }) called
      and Looper.write.calls.size == 1
  } else {
    identical(@looper, old @looper)
  }

  :song(current) = @show.phase else return
  if @is_paused { return }
  step = nearest_step(current, @now - @step_due_at) else return
  @looper.write(drum, Beat { song: @songs_started, step })
}

fn press(drum: Drum) {
  claim Speaker.play.calls.size == 1 and Show.play.calls.size == 1
  claim strike(drum) called
  claim Speaker.play.calls.map(call => drum_of(call.args.sound)) == [drum]

  strike(drum)
  animate()
}

// This is apart from `press` because the animation reads the clock too, at times that no claim
// sees.
fn strike(drum: Drum) {
  // The press is judged by the hands as they are, at a time that's just been read from the clock.
  spec hands = old @show.round.drummer
  claim before make_sound(judge, judged) { judge == hands and is_just_pressed(judged, drum) }

  // That same press is the one that the hands and the round remember.
  claim @show.round.presses.last() is some(kept) and make_sound(_, kept) called

  read_clock()
  played = Press { drum, time: @now }
  drummer = @show.round.drummer
  make_sound(drummer, played)
  outcome = @show.play(played)
  hand_was = drummer.arms.first_where(arm => outcome == :clean(arm.socket))
  @stroke_count += 1
  @strokes.push(Stroke { id: @stroke_count, press: played, outcome, hand_was })
}

spec fn is_just_pressed(played: Press, drum: Drum) -> Bool {
  played.drum == drum
    and last Clock.monotonic_micros returned micros
    and played.time == micros / 1000
}

fn make_sound(drummer: Drummer, played: Press) {
  // What's heard is the drum if any free hand can reach it, and otherwise a click.
  spec is_playable = any arm in drummer.arms { arm.is_free(played.time) and arm.can_reach(played) }
  claim before Speaker.play(sound) {
    sound == if is_playable { Sound.hit(played.drum) } else { Sound.click(played.drum) }
  }

  Speaker.play(match drummer.outcome(played) {
    :clean(_) => :hit(played.drum)
    :glancing(_) => :click(played.drum)
  })
}

pub fn start(as_demo: Bool = false) {
  Speaker.wake()
  rewind(as_demo)
}

// This is apart from `start` because no claim can see what the speaker changes.
fn rewind(as_demo: Bool) {
  claim @looper.notes == old @looper.notes
  claim @looper.is_recording == (old @looper.is_recording and not as_demo)

  @show.start()
  @is_paused = false
  @is_demo = as_demo
  if as_demo { @looper.set_recording(false) }
  @songs_started += 1
  @loop_joined_on = 0
  @steps_cued = 0
}

// The song goes on from where the demo had got to, with the arms that it's grown.
pub fn take_over() {
  claim identical(@show, old @show)

  @is_demo = false
  if @show.phase is :song(step) { @loop_joined_on = step + 1 }
}

pub fn play_or_pause() {
  // Pausing and resuming take neither of the ways to a fresh show.
  claim if old @show.phase is :song(_) { start never called and first_show never called }

  if @show.phase is :song(_) { @is_paused = not @is_paused } else { start() }
  Speaker.wake()
}

pub fn set_band(is_on: Bool) {
  claim identical(@show, old @show)

  @has_band = is_on
}

pub fn set_recording(is_on: Bool) {
  claim identical(@show, old @show)
  claim if old @is_demo { identical(@looper, old @looper) }

  if not @is_demo { @looper.set_recording(is_on) }
}

pub fn undo_layer() {
  claim identical(@show, old @show)
  claim if old @is_demo { identical(@looper, old @looper) }

  if not @is_demo { @looper.undo() }
}

pub fn clear_loop() {
  claim identical(@show, old @show)
  claim if old @is_demo { identical(@looper, old @looper) }

  if not @is_demo { @looper.clear() }
}

pub fn move_loop(direction: Direction) {
  claim identical(@show, old @show)
  claim @is_paused == old @is_paused and @step_due_at == old @step_due_at
  claim if old @is_demo { identical(@looper, old @looper) } else { Looper.move.calls.size == 1 }

  // The loop is told where the song is, even in a pause.
  claim before Looper.move(_, way, latest, _) {
    way == direction and match old @show.phase {
      :song(step) => latest == Beat { song: old @songs_started, step }
      else => latest is none
    }
  }

  if @is_demo { return }
  beat = if @show.phase is :song(step) { Beat { song: @songs_started, step } } else { none }
  @looper.move(direction, beat, @loop_joined_on)
}

task keep_time {
  run while @is_playing
  restart on @songs_started

  read_clock()
  cue_band(0, 0)
  var due = Int(@now)
  while @is_playing {
    // Each step is timed from when the last was due, so lateness doesn't add up. But after a stall
    // the song carries on from where it was, and doesn't rush to catch up.
    @step_due_at = if Int(@now) - due < step_ms { due } else { Int(@now) }
    due = @step_due_at + step_ms
    cue_band(1, due - @now)
    animate()
    await sleep(Duration.from_ms(due - @now))
    read_clock()
    advance()
  }
}

// The band is given its notes a step ahead, so that a busy page can't make it stumble.
fn cue_band(steps_ahead: Int, delay_ms: Int) {
  if not @has_band { return }
  :song(current) = @show.phase else return
  step = Step.of(current + steps_ahead) else return
  if step < @steps_cued { return }
  @steps_cued = step + 1
  for note in band.notes_at(song.position(step)) { Speaker.accompany(note, delay_ms) }
}

fn advance() {
  // The song presses no drum by itself, except for the demo or the loop.
  claim if not old @is_demo and old @looper.notes.is_empty() { press never called }

  // Outside the demo, each step presses the loop's drums for that step and no others.
  claim if not old @is_demo and old @show.phase is :song(last) and Step.of(last + 1) is some(step) {
    press_all((old @looper).drums_at(Beat { song: old @songs_started, step })) called
  }

  claim press_all.calls.size <= 1
  claim never uses press except [press_all]

  arms_grown = @show.growths.size
  @show.advance()
  if @show.growths.size > arms_grown { @grown_at = @now }
  :song(step) = @show.phase else return finish()
  drums = if @is_demo {
    demo.drums_at(song.position(step))
  } else {
    @looper.drums_at(Beat { song: @songs_started, step })
  }

  press_all(drums)
}

fn press_all(drums: [Drum]) {
  // Each makes one sound, in order.
  claim Speaker.play.calls.map(call => drum_of(call.args.sound)) == drums

  for drum in drums { press(drum) }
}

spec fn drum_of(sound: Sound) -> Drum {
  match sound {
    :hit(drum) | :click(drum) => drum
  }
}

fn finish() {
  @is_demo = false
  @looper.set_recording(false)
}

task pause_when_hidden {
  run while @is_playing

  while Window.is_visible() { await Window.wait_for(["visibilitychange"]) }
  @is_paused = true
}

fn read_clock() {
  @now = Millis(Clock.monotonic_micros() / 1000)
  faded = Int(@now) - trace_ms
  @strokes.retain(stroke => stroke.press.time > faded)
}

// A browser that's behind with its frames keeps timers waiting, and a step that's late leaves the
// hands too little time for the next. So on a slow device, the picture gives way to the loop.
fn would_hold_up_loop() -> Bool {
  if @playing_slot is none or @looper.notes.is_empty() { return false }
  time = Clock.monotonic_micros() / 1000
  last_frame_ms = time - @now
  time + (if last_frame_ms > smooth_frame_ms { last_frame_ms } else { 0 }) >= @step_due_at + step_ms
}

// This stops once the picture has settled, so that an idle page draws no frames.
action animate() {
  restart if running

  until = Int(@now) + settle_ms
  while @now < until {
    _ = await Window.next_frame()
    if not would_hold_up_loop() { read_clock() }
  }
}

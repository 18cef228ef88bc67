// What a press does: it's judged, sounded, counted and drawn, and the player's own is recorded.
import ../audio/speaker { Sound, Speaker }
import ../rules/arm { Millis, Press }
import ../rules/drummer { Drummer }
import ../rules/kit { Drum }
import ../rules/looper { Looper }
import ../rules/show { Show }
import ./animation
import ./clock
import ./looping { record }
import ./playback

// The player's own presses come this way.
pub fn press_and_record(drum: Drum) {
  claim press(drum) called and press.calls.size == 1 and record(drum, _) called

  // The sound comes first, and it's the same drum that's written.
  claim before Looper.write(_, written, _) { written == drum and press(drum) returned _ }

  // It's written for the time at which it was judged.
  claim before record(_, time) { press(drum) returned time }

  record(drum, press(drum))
}

// The loop's and the demo's come this way.
pub fn press_all(drums: [Drum]) {
  // Each makes one sound, in order.
  claim Speaker.play.calls.map(call => drum_of(call.args.sound)) == drums

  for drum in drums { _ = press(drum) }
}

// Returns the time of the press.
fn press(drum: Drum) -> Millis {
  claim Speaker.play.calls.size == 1 and Show.play.calls.size == 1
  claim strike(drum) called
  claim Speaker.play.calls.map(call => drum_of(call.args.sound)) == [drum]

  time = strike(drum)
  animation.animate()
  time
}

// This is apart from `press` because the animation reads the clock too, at times that no claim
// sees.
fn strike(drum: Drum) -> Millis {
  // The press is judged by the hands as they are, at a time that's just been read from the clock.
  spec hands = old playback.show.round.drummer
  claim before make_sound(judge, judged) { judge == hands and is_just_pressed(judged, drum) }

  // That same press is the one that the hands and the round remember.
  claim playback.show.round.presses.last() is some(kept) and make_sound(_, kept) called

  played = Press { drum, time: clock.read() }
  drummer = playback.show.round.drummer
  make_sound(drummer, played)
  outcome = playback.play(played)
  hand_was = drummer.arms.first_where(arm => outcome == :clean(arm.socket))
  animation.add_stroke(played, outcome, hand_was)
  played.time
}

spec fn is_just_pressed(played: Press, drum: Drum) -> Bool {
  played.drum == drum
    and last Clock.monotonic_micros returned micros
    and played.time == micros / 1000
}

fn make_sound(drummer: Drummer, played: Press) {
  // What's heard is the drum if any free hand can reach it, and otherwise a click.
  spec is_playable = any arm in drummer.arms { arm.is_free(played.time) and arm.can_reach(played) }
  claim before Speaker.play(sound) {
    sound == if is_playable { Sound.hit(played.drum) } else { Sound.click(played.drum) }
  }

  Speaker.play(match drummer.outcome(played) {
    :clean(_) => :hit(played.drum)
    :glancing(_) => :click(played.drum)
  })
}

spec fn drum_of(sound: Sound) -> Drum {
  match sound {
    :hit(drum) | :click(drum) => drum
  }
}

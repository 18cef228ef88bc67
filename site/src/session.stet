// What's happening on the stage, and the ways to change it.
import ./audio/speaker { Sound, Speaker }
import ./rules/arm { Millis, Press }
import ./rules/drummer { Drummer }
import ./rules/kit { Drum }
import ./rules/show { Show }

pub var show = Show()

pub fn press(drum: Drum) {
  claim Speaker.play.calls.size == 1

  played = Press { drum, time: read_clock() }
  make_sound(@show.round.drummer, played)
  _ = @show.play(played)
}

fn make_sound(drummer: Drummer, played: Press) {
  // What's heard is the drum if any free hand can reach it, and otherwise a click.
  spec is_playable = any arm in drummer.arms { arm.is_free(played.time) and arm.can_reach(played) }
  claim before Speaker.play(sound) {
    sound == if is_playable { Sound.hit(played.drum) } else { Sound.click(played.drum) }
  }

  Speaker.play(match drummer.outcome(played) {
    :clean(_) => :hit(played.drum)
    :glancing(_) => :click(played.drum)
  })
}

fn read_clock() -> Millis { Millis(Clock.monotonic_micros() / 1000) }

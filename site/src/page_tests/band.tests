// What the band plays, and when.
import test_tabs { css, wait }
import ../audio/band
import ../audio/speaker { Speaker }
import ../rules/song
import ./support/helpers { SilentSpeaker, heard, start_song }

with test_tabs, Speaker = SilentSpeaker {}

fn band_pitches() -> List<Int> { Speaker.accompany.calls.map(call => call.args.note.pitch) }

test "the band counts in and plays a step ahead, but never touches a drum" {
  _ = start_song()
  wait(1900ms)
  expect band_pitches() == [83, 76, 76, 76, 40]
  expect Speaker.accompany.calls.map(call => call.args.delay_ms) == [0, 125, 125, 125, 125]
  wait(30s)
  expect heard().is_empty()
}

test "the band is quiet while it's switched off or paused" {
  tab = start_song()
  tab.click("Band")
  wait(21s)
  expect band_pitches() == [83] and tab.count(css(".arm")) == 3
  tab.click("Band")
  wait(1s)
  tab.press("space")
  played = band_pitches().size
  wait(5s)
  expect played > 1 and band_pitches().size == played and tab.is_checked("Band")
}

test "the count-in has four beats, though it's paused around the second" {
  tab = start_song()
  for playing in [420ms, 180ms] {
    wait(playing)
    tab.press("space")
    wait(1s)
    tab.press("space")
  }

  wait(1100ms)
  expect band_pitches() == [83, 76, 76, 76]
}

test "the band plays each note of its tune once, however it's paused" {
  (playing, paused) = (each(0ms, 60ms, 124ms, 125ms, 190ms, 255ms), each(0ms, 200ms))
  tab = start_song()
  wait(1900ms)
  for turn in 0..12 {
    wait(if turn % 2 == 0 { playing } else { paused })
    tab.press("space")
  }

  wait(1s)
  played = Speaker.accompany.calls.map(call => call.args.note)
  tune = List.filled_by(48, step => song.position(song.Step(step))).flat_map(band.notes_at)
  expect played.size >= 10 and played == tune[..played.size]
}

test "starting over in the middle of the song counts in again at once" {
  tab = start_song()
  wait(3060ms)
  tab.click("Start over")
  expect band_pitches().last() == 83
}

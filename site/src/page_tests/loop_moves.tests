// What Earlier and Later do to the loop, and when that is heard.
import test_tabs { css, wait }
import ../audio/speaker { Sound, Speaker }
import ./support/helpers { SilentSpeaker, filled_steps, heard, lit_steps, loop_size, score_of }
import ./support/player { hits, start_recording }

with test_tabs, Speaker = SilentSpeaker {}

test "Left takes a late note one step earlier, without a sound" {
  var player = start_recording()
  player.press_at(3150, "f")
  player.press_at(4000, "z")
  expect filled_steps(player.tab) == [10]
  expect player.press_at(5000, "left").is_empty()
  expect filled_steps(player.tab) == [9] and loop_size(player.tab) == "Loop: 1 note"
  expect player.listen_to(24_000) == hits(:snare, [7000, 11_000, 15_000, 23_000])
}

test "Earlier and Later move the loop in the time round that's playing" {
  set_time_limit(120s)
  var player = start_recording()
  player.press_at(4000, "f")
  player.press_at(5000, "z")
  for time in [6500, 6600] {
    player.skip_to(time)
    player.tab.click("Later")
  }

  expect player.listen_to(13_500) == hits(:snare, [8250, 12_250])
  player.tab.click("Earlier")
  expect player.listen_to(17_000) == hits(:snare, [16_125]) and heard().size == 4
  player.tab.press("space")
  expect player.tab.is_visible("Resume")
}

test "the loop wraps round at both ends" {
  set_time_limit(120s)
  var player = start_recording()
  expect player.press_at(2000, "d") == [:hit(:kick)]
  player.press_at(4000, "z")
  expect player.listen_to(19_000) == hits(:kick, [6000, 10_000, 14_000])
  player.press_at(19_000, "left")
  expect player.listen_to(39_000) == hits(:kick, [25_875, 29_875, 33_875, 37_875])
  player.press_at(39_000, "right")
  expect player.listen_to(43_000) == hits(:kick, [42_000]) and heard().size == 9
}

test "a moved chord keeps its order, and its misses are studied" {
  var player = start_recording()
  player.press_at(3000, "j f d")
  player.press_at(4000, "z")
  player.press_at(5000, "right")
  chord: List<Sound> = [:hit(:hi_hat), :hit(:snare), :click(:kick)]
  expect player.listen_to(20_000)
    == [7125, 11_125, 15_125].flat_map(time => chord.map(sound => (time, sound)))
  expect score_of(player.tab) == ["Hits 8", "Misses 4"]
  expect player.tab.texts(css(".caption h2")) == ["One more arm, at the left ribs!"]
}

test "a move doesn't end a layer, and Undo doesn't take it back" {
  var player = start_recording()
  for (time, key) in [(2500, "d"), (4000, "z"), (4500, "z"), (5000, "f"), (7500, "right")] {
    player.press_at(time, key)
  }

  player.press_at(8000, "j")
  expect player.is_recording() and loop_size(player.tab) == "Loop: 3 notes"
  expect player.listen_to(13_500) == [
    (9125, :hit(:snare)), (10_625, :hit(:kick)), (12_000, :hit(:hi_hat)), (13_125, :hit(:snare)),
  ]
  player.press_at(13_500, "backspace")
  expect loop_size(player.tab) == "Loop: 1 note"
    and player.listen_to(18_000) == hits(:kick, [14_625])
}

test "the loop moves while paused or stopped, and a held key moves it once" {
  set_time_limit(120s)
  var player = start_recording()
  player.press_at(3000, "f")
  player.press_at(4000, "z")
  player.press_at(5000, "space right right right")
  player.tab.key_down("right")
  for _ in 0..10 {
    wait(100ms)
    player.tab.key_repeat("right")
  }

  player.tab.key_up("right")
  player.start("Start over")
  expect player.listen_to(4000) == hits(:snare, [3500])
  player.skip_to(141_000)
  for moves in 1..=32 {
    expect player.press_at(141_000, "left").is_empty()
    expect filled_steps(player.tab) == [(44 - moves) % 32 + 1]
  }

  player.start("Play again")
  expect player.listen_to(4000) == hits(:snare, [3500])
}

test "a note that's moved across the playing step is heard once that time round, paused or not" {
  set_time_limit(120s)
  (time, key, times) = each(
    (3050, "right", [7125, 11_125, 15_125]),
    (6950, "left", [7000, 10_875, 14_875]),
    (7050, "right", [11_125, 15_125]),
  )
  var player = start_recording()
  player.press_at(3000, "f")
  if each(true, false) {
    player.press_at(time, key)
  } else {
    player.press_at(time, "space {key} space")
    player.time -= time % 125
  }

  expect player.listen_to(18_000) == hits(:snare, times)
}

test "a note that's moved round the loop's end is heard once that time round" {
  (written, key, times) = each((2000, "left", [13_875]), (5875, "right", [9875, 10_000]))
  var player = start_recording()
  player.press_at(written, "f")
  player.press_at(7000, key)
  expect player.listen_to(13_900) == hits(:snare, times)
}

test "a note that a move held back is on its new step after Start over" {
  var player = start_recording()
  player.press_at(3000, "f")
  player.press_at(6950, "left")
  player.start("Start over")
  expect player.listen_to(8000) == hits(:snare, [2875, 6875])
}

test "a note that a demo passed over is heard if it's moved ahead, but not twice in the next song" {
  set_time_limit(120s)
  var player = start_recording()
  player.press_at(3000, "f")
  player.skip_to(141_000)
  player.start("Watch a demo")
  player.skip_to(7050)
  player.tab.click("Take over")
  player.press_at(7050, "right")
  expect player.listen_to(8000).map(sound => sound.0) == [7125]
  player.start("Start over")
  player.press_at(3150, "right")
  expect player.listen_to(8000) == hits(:snare, [7250])
}

test "a move leaves the rest of the page as it was, and a browser's shortcut moves nothing" {
  var player = start_recording()
  player.press_at(3000, "j f d")
  player.skip_to(23_500)
  screen = player.tab.screen()
  player.press_at(23_500, "alt+right ctrl+right meta+right left")
  expect player.tab.screen() == screen and filled_steps(player.tab) == [8]
  expect lit_steps(player.tab) == [13]
    and player.listen_to(27_000).map(sound => sound.0) == [26_875; 3]
}

test "a full loop that's moved half way round in a pause still plays each note once" {
  set_time_limit(120s)
  var player = start_recording()
  for step in 0..32 { player.press_at(2000 + step * 125, "q w e r t y u i") }
  player.press_at(7875, "space {each("left ", "right ").repeat(16)} space")
  player.skip_to(9999)
  expect heard().size == 2 * 256
  expect player.listen_to(11_999).map(sound => sound.0)
    == List.filled_by(128, note => 10_000 + note / 8 * 125)
}

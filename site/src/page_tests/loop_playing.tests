// When the loop's notes are played, and how they count.
import test_tabs { open_tab, wait }
import ../audio/speaker { Sound, Speaker }
import ./support/helpers { SilentSpeaker, caption_of, heard, loop_size, score_of }
import ./support/player { Player, loop_controls, start_recording }

with test_tabs, Speaker = SilentSpeaker {}

test "a note comes round in every verse and chorus, and in the next song" {
  set_time_limit(120s)
  var player = start_recording()
  expect loop_size(player.tab) == "Loop: empty"
  expect player.press_at(3040, "f") == [:hit(:snare)]
  player.press_at(4000, "z")
  expect loop_size(player.tab) == "Loop: 1 note" and not player.is_recording()
  expect player.listen_to(28_000)
    == [7000, 11_000, 15_000, 23_000, 27_000].map(time => (time, Sound.hit(:snare)))
  player.skip_to(140_000)
  expect score_of(player.tab) == ["Hits 28", "Misses 0"]
  player.skip_to(170_000)
  expect heard().size == 28
  player.start("Play again")
  expect player.listen_to(4000) == [(3000, :hit(:snare))]
}

test "the loop's misses are studied, and the new arm rescues them" {
  var player = start_recording()
  chord: List<Sound> = [:hit(:hi_hat), :hit(:snare), :click(:kick)]
  expect player.press_at(3000, "j f d") == chord
  player.press_at(4000, "z")
  expect player.listen_to(20_000)
    == [7000, 11_000, 15_000].flat_map(time => chord.map(sound => (time, sound)))
  expect score_of(player.tab) == ["Hits 8", "Misses 4"]
  expect caption_of(player.tab)
    == ["One more arm, at the left ribs!", "It would have rescued 4 of 4 misses."]
  expect player.listen_to(24_000)
    == [(23_000, :hit(:hi_hat)), (23_000, :hit(:snare)), (23_000, :hit(:kick))]
}

test "the loop can leave the player without a hand" {
  var player = start_recording()
  player.press_at(2000, "d j")
  player.press_at(4000, "z")
  expect player.listen_to(6040) == [(6000, :hit(:kick)), (6000, :hit(:hi_hat))]
  expect player.press_at(6040, "f") == [:click(:snare)]
  expect player.press_at(6500, "f") == [:hit(:snare)] and loop_size(player.tab) == "Loop: 2 notes"
}

test "the loop rests in a pause, and is kept through Start over" {
  var player = start_recording()
  player.press_at(3000, "f")
  player.press_at(5060, "space")
  wait(5s)
  player.tab.press("j")
  wait(5s)
  expect heard() == [:hit(:snare), :hit(:hi_hat)] and loop_size(player.tab) == "Loop: 1 note"

  // The song goes on from the start of the step that it was paused in.
  player.tab.press("space")
  player.time = 5000
  expect player.listen_to(8000) == [(7000, :hit(:snare))]
  player.start("Start over")
  expect player.is_recording() and score_of(player.tab) == ["Hits 0", "Misses 0"]
  expect player.listen_to(4000) == [(3000, :hit(:snare))]
}

test "an early press isn't echoed after a pause, but is played after Start over" {
  var player = start_recording()
  player.press_at(2970, "f space")
  wait(1s)
  if each(true, false) {
    player.tab.press("space")
    player.time = 2875
    expect player.listen_to(8000) == [(7000, :hit(:snare))]
  } else {
    player.start("Start over")
    expect player.listen_to(4000) == [(3000, :hit(:snare))]
  }
}

test "a pause on a note doesn't play it twice, and a press as the song resumes joins that step" {
  var player = start_recording()
  player.press_at(3000, "f")
  player.press_at(7010, "space")
  wait(1s)
  expect player.press_at(7010, "space j") == [:hit(:hi_hat)]
  player.time = 7000
  expect player.listen_to(12_000) == [(11_000, :hit(:snare)), (11_000, :hit(:hi_hat))]
}

test "a demo leaves the loop alone, and it joins in after Take over" {
  set_time_limit(120s)
  var player = Player { tab: open_tab("/") }
  player.tab.set_frame_rate(4)
  player.start("Watch a demo")
  usual_demo = player.listen_to(6560)
  player.tab.close()

  player = start_recording()
  player.press_at(3000, "f")
  player.skip_to(141_000)
  player.tab.click("Record")
  expect player.is_recording() and player.available() == loop_controls
  player.start("Watch a demo")
  expect not player.is_recording() and player.available().is_empty()
  player.press_at(0, "z backspace")
  expect not player.is_recording() and player.listen_to(6560) == usual_demo
  player.tab.click("Take over")
  expect loop_size(player.tab) == "Loop: 1 note" and player.available() == loop_controls
  expect player.listen_to(8000) == [(7000, :hit(:snare))]
}

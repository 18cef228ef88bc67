// What the loop writes down, and what Undo and Clear take away.
import test_tabs { css, open_tab }
import ../audio/speaker { Sound, Speaker }
import ./support/helpers { SilentSpeaker, loop_size, make_one_note_loop, score_of }
import ./support/player { Player, start_recording }

with test_tabs, Speaker = SilentSpeaker {}

test "Record is off at first, nothing is written in the warm-up, and a reload drops the loop" {
  var player = Player { tab: open_tab("/") }
  expect not player.is_recording()
  player.press_at(3000, "z f")
  expect player.is_recording() and loop_size(player.tab) == "Loop: empty"
  player.start("Start the song")
  player.press_at(3000, "f")
  expect loop_size(player.tab) == "Loop: 1 note"
  player.tab.reload()
  expect not player.is_recording() and loop_size(player.tab) == "Loop: empty"
}

test "a press goes on the nearest sixteenth, and an early one isn't echoed" {
  set_time_limit(120s)
  var player = start_recording()
  expect player.press_at(1000, "s") == [:hit(:floor_tom)]
  expect player.press_at(1970, "d") == [:hit(:kick)] and player.listen_to(2560).is_empty()
  expect player.press_at(2560, "j") == [:hit(:hi_hat)] and player.listen_to(3065).is_empty()
  expect player.press_at(3065, "f") == [:hit(:snare)]
  expect player.listen_to(9000)
    == [(6000, :hit(:kick)), (6500, :hit(:hi_hat)), (7125, :hit(:snare))]
  expect player.press_at(17_970, "g") == [:hit(:high_tom)]
    and loop_size(player.tab) == "Loop: 3 notes"
  expect player.listen_to(25_900)
    == [(22_000, :hit(:kick)), (22_500, :hit(:hi_hat)), (23_125, :hit(:snare))]
  player.skip_to(139_999)
  expect player.is_recording()
  player.skip_to(140_000)
  expect not player.is_recording() and loop_size(player.tab) == "Loop: 3 notes"
}

test "a mouse and an assistive tool are recorded too, and the loop plays without the band" {
  set_time_limit(120s)
  var player = start_recording()
  player.tab.click("Band")
  player.skip_to(3000)
  player.tab.click(css("#drum-snare"))
  player.skip_to(4000)
  player.tab.fire_event(css("#drum-gong"), "click")
  expect player.listen_to(9000) == [(7000, :hit(:snare)), (8000, :click(:gong))]
}

test "a step holds eight notes, and Clear takes back nothing that's been played" {
  var player = start_recording()
  expect player.press_at(3000, "l k j h g f d s a").size == 9
    and loop_size(player.tab) == "Loop: 8 notes"
  chord: List<Sound> = [
    :hit(:conga), :click(:open_hat), :hit(:hi_hat), :click(:low_tom),
    :click(:high_tom), :click(:snare), :click(:kick), :click(:floor_tom),
  ]
  expect player.listen_to(8000) == chord.map(sound => (7000, sound))
  player.tab.click("Clear")
  expect loop_size(player.tab) == "Loop: empty" and player.listen_to(12_000).is_empty()
  expect score_of(player.tab) == ["Hits 4", "Misses 13"] and player.is_recording()
  player.press_at(12_000, "f")
  expect loop_size(player.tab) == "Loop: 1 note"
}

test "Undo removes the latest layer that has any notes" {
  var player = start_recording()
  for (time, key) in [(2000, "d"), (4000, "z"), (5000, "z")] { player.press_at(time, key) }
  expect player.press_at(6030, "d") == [:click(:kick)]
  player.press_at(7000, "f")
  expect loop_size(player.tab) == "Loop: 2 notes"
  for time in [7500, 7600, 7700] { player.press_at(time, "z") }
  player.press_at(8000, "backspace")
  expect loop_size(player.tab) == "Loop: 1 note"
    and player.listen_to(12_000) == [(10_000, :hit(:kick))]
  player.press_at(12_000, "backspace")
  expect loop_size(player.tab) == "Loop: empty" and player.available() == ["Record"]
  screen = player.tab.screen()
  player.press_at(13_000, "backspace")
  expect player.tab.screen() == screen and player.listen_to(16_000).is_empty()
  expect score_of(player.tab) == ["Hits 4", "Misses 1"]
}

test "Record writes nothing in the encore, and begins a layer that the next song fills" {
  set_time_limit(120s)
  var player = Player { tab: open_tab("/"), time: 4000 }
  make_one_note_loop(player.tab)
  player.press_at(141_000, "z j")
  expect player.is_recording() and loop_size(player.tab) == "Loop: 1 note"
  player.start("Play again")
  player.press_at(2500, "j")
  expect loop_size(player.tab) == "Loop: 2 notes"
  player.press_at(5000, "backspace")
  expect player.listen_to(8000) == [(7000, :hit(:snare))]
  expect score_of(player.tab) == ["Hits 3", "Misses 0"]
}

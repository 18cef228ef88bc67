// The loop's picture, its keys, and when its controls are available.
import test_tabs { css, open_tab, wait }
import ../audio/speaker { Speaker }
import ./support/helpers { SilentSpeaker, filled_steps, heard, lit_steps, loop_size }
import ./support/player { hits, loop_controls, start_recording }

with test_tabs, Speaker = SilentSpeaker {}

test "the picture shows how full each step is" {
  var player = start_recording()
  expect player.tab.count(css(".step")) == 32 and player.tab.count(css(".step div")) == 0
  player.press_at(2000, "d j")
  player.press_at(5875, "q w e r t y u i")
  player.press_at(6125, "f")
  heights = [1, 2, 32].map(
    step => player.tab.attribute(css(".step:nth-child({step}) div"), "style") else ""
  )
  expect heights == ["height: 25%;", "height: 12.5%;", "height: 100%;"]
  expect player.tab.count(css(".step div")) == 3
  player.tab.click("Undo")
  expect player.tab.count(css(".step div")) == 0
}

test "the picture lights the step that's playing, and none while the loop rests" {
  var player = start_recording()
  lit: List<(Int, List<Int>)> = [
    (1999, []), (2000, [1]), (2125, [2]), (5999, [32]), (6000, [1]), (17_999, [32]), (18_000, []),
    (21_999, []), (23_000, [9]),
  ]
  for (time, steps) in lit {
    player.skip_to(time)
    expect lit_steps(player.tab) == steps
  }

  player.tab.click("Pause")
  expect lit_steps(player.tab).is_empty()
  player.tab.reload()
  player.start("Watch a demo")
  player.skip_to(3000)
  expect lit_steps(player.tab).is_empty()
  player.tab.click("Take over")
  expect lit_steps(player.tab) == [9]
}

test "the stage and the panel are marked just while Record is on" {
  tab = open_tab("/")
  for marks in [0, 2, 0] {
    expect tab.count(css(".scene.recording, .loop.recording")) == marks
    tab.press("z")
  }
}

test "the controls are unavailable in a paused demo, and come back when it ends or is started over" {
  set_time_limit(120s)
  var player = start_recording()
  player.press_at(3000, "f")
  player.skip_to(141_000)
  player.start("Watch a demo")
  player.press_at(3000, "j space z backspace")
  expect player.available().is_empty() and not player.is_recording()
  player.tab.press("space")
  if each(true, false) { wait(138s) } else { player.start("Start over") }
  expect player.available() == loop_controls and loop_size(player.tab) == "Loop: 1 note"
}

test "Earlier and Later are unavailable with an empty loop, and in a demo" {
  set_time_limit(120s)
  var player = start_recording()
  player.press_at(1000, "right")
  expect player.available() == ["Record"]
  player.press_at(3000, "f")
  expect player.available() == loop_controls and player.listen_to(8000) == hits(:snare, [7000])
  player.skip_to(141_000)
  player.start("Watch a demo")
  player.press_at(0, "left")
  expect player.available().is_empty() and filled_steps(player.tab) == [9]
  player.skip_to(6560)
  player.tab.click("Take over")
  expect player.available() == loop_controls and player.listen_to(8000) == hits(:snare, [7000])
}

test "holding Z or Backspace acts once, and a browser's shortcut not at all" {
  var player = start_recording()
  player.press_at(3000, "f z z j z z k ctrl+z ctrl+backspace")
  expect player.is_recording() and loop_size(player.tab) == "Loop: 3 notes"
  for key in ["z", "backspace"] {
    player.tab.key_down(key)
    player.tab.key_repeat(key)
    player.tab.key_up(key)
  }

  expect not player.is_recording() and loop_size(player.tab) == "Loop: 2 notes"
}

test "after any of the loop's controls, Space pauses the song and the keys still play" {
  var player = start_recording()
  player.press_at(3000, "f")
  (control, key) = each(
    ("Record", ""),
    ("Undo", ""),
    ("Clear", ""),
    ("Record", "space"),
    ("Undo", "enter"),
    ("Clear", "space"),
    ("Record", "z"),
    ("Undo", "backspace"),
    ("Start over", "z"),
  )
  if key == "" { player.tab.click(control) } else { player.tab.press_in(control, key) }
  is_switch = control == "Record" or key == "z"
  expect player.press_at(4000, "space j") == [:hit(:hi_hat)] and player.tab.is_visible("Resume")
  expect player.is_recording() != is_switch
  expect loop_size(player.tab) == if is_switch { "Loop: 1 note" } else { "Loop: empty" }
}

test "Earlier and Later show their keys, and leave Space to the song however they're used" {
  set_time_limit(120s)
  var player = start_recording()
  player.press_at(3000, "f")
  expect player.tab.texts(css(".earlier, .later")) == ["Earlier ←", "Later →"]
  expect ["Earlier", "Later"].map(name => player.tab.attribute(name, "aria-keyshortcuts") else "")
    == ["ArrowLeft", "ArrowRight"]
  (control, key, step) = each(
    ("Earlier", "", 8),
    ("Later", "", 10),
    ("Earlier", "enter", 8),
    ("Later", "space", 10),
    ("Later", "left", 8),
    ("Start over", "right", 10),
  )
  if key == "" { player.tab.click(control) } else { player.tab.press_in(control, key) }
  player.press_at(4000, "space")
  expect player.tab.is_visible("Resume") and filled_steps(player.tab) == [step]
  expect player.is_recording() and heard().size == 1
}

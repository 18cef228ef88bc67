// The tests whose titles begin with a number are the cases that the loop was asked for with, and
// those that begin with "move" and a number are the cases for Earlier and Later.
import test_tabs { BrowserTab, css, open_tab, wait }
import ../audio/speaker { Sound, Speaker }
import ./support/helpers { SilentSpeaker, heard }
import ../rules/kit { Drum }

with test_tabs, Speaker = SilentSpeaker {}

// Plays the page by the song's clock, in milliseconds.
type Player { tab: BrowserTab, time: Int = 0 }

fn start_recording() -> Player {
  tab = open_tab("/")
  tab.set_frame_rate(4)
  tab.click("Record")
  tab.click("Start the song")
  Player { tab }
}

// Waits until `time`, and returns what was heard on the way and when. It looks just before each
// step and on it, so a sound between steps shows as a millisecond early.
fn Player.listen_to(edit self, time: Int) -> List<(Int, Sound)> {
  var sounds = List<(Int, Sound)>(), count = Speaker.play.calls.size
  while @time < time {
    @skip_to(min(time, @time + max(124 - @time % 125, 1)))
    if Speaker.play.calls.size == count { continue }
    for sound in heard()[count..] { sounds.push((@time, sound)) }
    count = Speaker.play.calls.size
  }

  sounds
}

fn Player.skip_to(edit self, time: Int) {
  wait(Duration.from_ms(time - @time))
  @time = time
}

// Presses the keys at one instant, and returns what's heard at once.
fn Player.press_at(edit self, time: Int, keys: Str) -> ignorable List<Sound> {
  @skip_to(time)
  earlier = heard().size
  for key in keys.words() { @tab.press(key) }
  heard()[earlier..]
}

// Clicks a button that starts the song from the top.
fn Player.start(edit self, button: Str) {
  @tab.click(button)
  @time = 0
}

fn Player.size(self) -> Text { @tab.texts(css("#loop-size")).join("") }
fn Player.score(self) -> Text { @tab.texts(css(".score div")).join(", ") }
fn Player.is_recording(self) -> Bool { @tab.is_checked("Record") }

const controls: List<Str> = ["Earlier", "Later", "Record", "Undo", "Clear"]

fn Player.available(self) -> List<Str> { controls.filter(control => @tab.is_enabled(control)) }

test "1: a note comes round in every verse and chorus, and in the next song" {
  set_time_limit(120s)
  var player = start_recording()
  expect player.size() == "Loop: empty"
  expect player.press_at(3040, "f") == [:hit(:snare)]
  player.press_at(4000, "z")
  expect player.size() == "Loop: 1 note" and not player.is_recording()
  expect player.listen_to(28_000)
    == [7000, 11_000, 15_000, 23_000, 27_000].map(time => (time, Sound.hit(:snare)))
  player.skip_to(140_000)
  expect player.score() == "Hits 28, Misses 0"
  player.skip_to(170_000)
  expect heard().size == 28
  player.start("Play again")
  expect player.listen_to(4000) == [(3000, :hit(:snare))]
}

test "2: a press goes on the nearest sixteenth, and an early one isn't echoed" {
  set_time_limit(120s)
  var player = start_recording()
  expect player.press_at(1000, "s") == [:hit(:floor_tom)]
  expect player.press_at(1970, "d") == [:hit(:kick)] and player.listen_to(2560).is_empty()
  expect player.press_at(2560, "j") == [:hit(:hi_hat)] and player.listen_to(3065).is_empty()
  expect player.press_at(3065, "f") == [:hit(:snare)]
  expect player.listen_to(9000)
    == [(6000, :hit(:kick)), (6500, :hit(:hi_hat)), (7125, :hit(:snare))]
  expect player.press_at(17_970, "g") == [:hit(:high_tom)] and player.size() == "Loop: 3 notes"
  expect player.listen_to(25_900)
    == [(22_000, :hit(:kick)), (22_500, :hit(:hi_hat)), (23_125, :hit(:snare))]
  player.skip_to(139_999)
  expect player.is_recording()
  player.skip_to(140_000)
  expect not player.is_recording() and player.size() == "Loop: 3 notes"
}

test "3: the loop's misses are studied, and the new arm rescues them" {
  var player = start_recording()
  chord: List<Sound> = [:hit(:hi_hat), :hit(:snare), :click(:kick)]
  expect player.press_at(3000, "j f d") == chord
  player.press_at(4000, "z")
  expect player.listen_to(20_000)
    == [7000, 11_000, 15_000].flat_map(time => chord.map(sound => (time, sound)))
  expect player.score() == "Hits 8, Misses 4"
  expect player.tab.texts(css(".caption > *"))
    == ["One more arm, at the left ribs!", "It would have rescued 4 of 4 misses."]
  expect player.listen_to(24_000)
    == [(23_000, :hit(:hi_hat)), (23_000, :hit(:snare)), (23_000, :hit(:kick))]
}

test "4: the loop can leave the player without a hand" {
  var player = start_recording()
  player.press_at(2000, "d j")
  player.press_at(4000, "z")
  expect player.listen_to(6040) == [(6000, :hit(:kick)), (6000, :hit(:hi_hat))]
  expect player.press_at(6040, "f") == [:click(:snare)]
  expect player.press_at(6500, "f") == [:hit(:snare)] and player.size() == "Loop: 2 notes"
}

test "5: Undo removes the latest layer that has any notes" {
  var player = start_recording()
  for (time, key) in [(2000, "d"), (4000, "z"), (5000, "z")] { player.press_at(time, key) }
  expect player.press_at(6030, "d") == [:click(:kick)]
  player.press_at(7000, "f")
  expect player.size() == "Loop: 2 notes"
  for time in [7500, 7600, 7700] { player.press_at(time, "z") }
  player.press_at(8000, "backspace")
  expect player.size() == "Loop: 1 note" and player.listen_to(12_000) == [(10_000, :hit(:kick))]
  player.press_at(12_000, "backspace")
  expect player.size() == "Loop: empty" and player.available() == ["Record"]
  screen = player.tab.screen()
  player.press_at(13_000, "backspace")
  expect player.tab.screen() == screen and player.listen_to(16_000).is_empty()
  expect player.score() == "Hits 4, Misses 1"
}

test "6: a step holds eight notes, and Clear takes back nothing that's been played" {
  var player = start_recording()
  expect player.press_at(3000, "l k j h g f d s a").size == 9 and player.size() == "Loop: 8 notes"
  chord: List<Sound> = [
    :hit(:conga), :click(:open_hat), :hit(:hi_hat), :click(:low_tom),
    :click(:high_tom), :click(:snare), :click(:kick), :click(:floor_tom),
  ]
  expect player.listen_to(8000) == chord.map(sound => (7000, sound))
  player.tab.click("Clear")
  expect player.size() == "Loop: empty" and player.listen_to(12_000).is_empty()
  expect player.score() == "Hits 4, Misses 13" and player.is_recording()
  player.press_at(12_000, "f")
  expect player.size() == "Loop: 1 note"
}

test "7: the loop rests in a pause, and is kept through Start over" {
  var player = start_recording()
  player.press_at(3000, "f")
  player.press_at(5060, "space")
  wait(5s)
  player.tab.press("j")
  wait(5s)
  expect heard() == [:hit(:snare), :hit(:hi_hat)] and player.size() == "Loop: 1 note"

  // The song goes on from the start of the step that it was paused in.
  player.tab.press("space")
  player.time = 5000
  expect player.listen_to(8000) == [(7000, :hit(:snare))]
  player.start("Start over")
  expect player.is_recording() and player.score() == "Hits 0, Misses 0"
  expect player.listen_to(4000) == [(3000, :hit(:snare))]
}

test "8: a demo leaves the loop alone, and it joins in after Take over" {
  set_time_limit(120s)
  var player = Player { tab: open_tab("/") }
  player.tab.set_frame_rate(4)
  player.start("Watch a demo")
  usual_demo = player.listen_to(6560)
  player.tab.close()

  player = start_recording()
  player.press_at(3000, "f")
  player.skip_to(141_000)
  player.tab.click("Record")
  expect player.is_recording() and player.available() == controls
  player.start("Watch a demo")
  expect not player.is_recording() and player.available().is_empty()
  player.press_at(0, "z backspace")
  expect not player.is_recording() and player.listen_to(6560) == usual_demo
  player.tab.click("Take over")
  expect player.size() == "Loop: 1 note" and player.available() == controls
  expect player.listen_to(8000) == [(7000, :hit(:snare))]
}

test "the controls are unavailable in a paused demo, and come back when it ends or is started over" {
  set_time_limit(120s)
  var player = start_recording()
  player.press_at(3000, "f")
  player.skip_to(141_000)
  player.start("Watch a demo")
  player.press_at(3000, "j space z backspace")
  expect player.available().is_empty() and not player.is_recording()
  player.tab.press("space")
  if each(true, false) { wait(138s) } else { player.start("Start over") }
  expect player.available() == controls and player.size() == "Loop: 1 note"
}

test "holding Z or Backspace acts once, and a browser's shortcut not at all" {
  var player = start_recording()
  player.press_at(3000, "f z z j z z k ctrl+z ctrl+backspace")
  expect player.is_recording() and player.size() == "Loop: 3 notes"
  for key in ["z", "backspace"] {
    player.tab.key_down(key)
    player.tab.key_repeat(key)
    player.tab.key_up(key)
  }

  expect not player.is_recording() and player.size() == "Loop: 2 notes"
}

test "after any of the loop's controls, Space pauses the song and the keys still play" {
  var player = start_recording()
  player.press_at(3000, "f")
  (control, key) = each(
    ("Record", ""),
    ("Undo", ""),
    ("Clear", ""),
    ("Record", "space"),
    ("Undo", "enter"),
    ("Clear", "space"),
    ("Record", "z"),
    ("Undo", "backspace"),
    ("Start over", "z"),
  )
  if key == "" { player.tab.click(control) } else { player.tab.press_in(control, key) }
  is_switch = control == "Record" or key == "z"
  expect player.press_at(4000, "space j") == [:hit(:hi_hat)] and player.tab.is_visible("Resume")
  expect player.is_recording() != is_switch
  expect player.size() == if is_switch { "Loop: 1 note" } else { "Loop: empty" }
}

test "an early press isn't echoed after a pause, but is played after Start over" {
  var player = start_recording()
  player.press_at(2970, "f space")
  wait(1s)
  if each(true, false) {
    player.tab.press("space")
    player.time = 2875
    expect player.listen_to(8000) == [(7000, :hit(:snare))]
  } else {
    player.start("Start over")
    expect player.listen_to(4000) == [(3000, :hit(:snare))]
  }
}

test "a pause on a note doesn't play it twice, and a press as the song resumes joins that step" {
  var player = start_recording()
  player.press_at(3000, "f")
  player.press_at(7010, "space")
  wait(1s)
  expect player.press_at(7010, "space j") == [:hit(:hi_hat)]
  player.time = 7000
  expect player.listen_to(12_000) == [(11_000, :hit(:snare)), (11_000, :hit(:hi_hat))]
}

test "a mouse and an assistive tool are recorded too, and the loop plays without the band" {
  set_time_limit(120s)
  var player = start_recording()
  player.tab.click("Band")
  player.skip_to(3000)
  player.tab.click(css("#drum-snare"))
  player.skip_to(4000)
  player.tab.fire_event(css("#drum-gong"), "click")
  expect player.listen_to(9000) == [(7000, :hit(:snare)), (8000, :click(:gong))]
}

test "Record is off at first, nothing is written in the warm-up, and a reload drops the loop" {
  var player = Player { tab: open_tab("/") }
  expect not player.is_recording()
  player.press_at(3000, "z f")
  expect player.is_recording() and player.size() == "Loop: empty"
  player.start("Start the song")
  player.press_at(3000, "f")
  expect player.size() == "Loop: 1 note"
  player.tab.reload()
  expect not player.is_recording() and player.size() == "Loop: empty"
}

fn Player.lit_steps(self) -> List<Int> {
  List
    .filled_by(32, slot => slot)
    .filter(slot => @tab.count(css(".step.playing:nth-child({slot + 1})")) == 1)
}

test "the picture shows how full each step is" {
  var player = start_recording()
  expect player.tab.count(css(".step")) == 32 and player.tab.count(css(".step div")) == 0
  player.press_at(2000, "d j")
  player.press_at(5875, "q w e r t y u i")
  player.press_at(6125, "f")
  heights = [1, 2, 32].map(
    step => player.tab.attribute(css(".step:nth-child({step}) div"), "style") else ""
  )
  expect heights == ["height: 25%;", "height: 12.5%;", "height: 100%;"]
  expect player.tab.count(css(".step div")) == 3
  player.tab.click("Undo")
  expect player.tab.count(css(".step div")) == 0
}

test "the picture lights the step that's playing, and none while the loop rests" {
  var player = start_recording()
  lit: List<(Int, List<Int>)> = [
    (1999, []), (2000, [0]), (2125, [1]), (5999, [31]), (6000, [0]), (17_999, [31]), (18_000, []),
    (21_999, []), (23_000, [8]),
  ]
  for (time, steps) in lit {
    player.skip_to(time)
    expect player.lit_steps() == steps
  }

  player.tab.click("Pause")
  expect player.lit_steps().is_empty()
  player.tab.reload()
  player.start("Watch a demo")
  player.skip_to(3000)
  expect player.lit_steps().is_empty()
  player.tab.click("Take over")
  expect player.lit_steps() == [8]
}

test "the stage and the panel are marked just while Record is on" {
  tab = open_tab("/")
  for marks in [0, 2, 0] {
    expect tab.count(css(".scene.recording, .loop.recording")) == marks
    tab.press("z")
  }
}

fn Player.filled_steps(self) -> List<Int> { helpers.filled_steps(@tab) }

fn hits(drum: Drum, times: [Int]) -> List<(Int, Sound)> {
  times.map(time => (time, Sound.hit(drum)))
}

test "move 1: Left takes a late note one step earlier, without a sound" {
  var player = start_recording()
  player.press_at(3150, "f")
  player.press_at(4000, "z")
  expect player.filled_steps() == [10]
  expect player.press_at(5000, "left").is_empty()
  expect player.filled_steps() == [9] and player.size() == "Loop: 1 note"
  expect player.listen_to(24_000) == hits(:snare, [7000, 11_000, 15_000, 23_000])
}

test "move 2: the buttons move the loop in the time round that's playing" {
  set_time_limit(120s)
  var player = start_recording()
  player.press_at(4000, "f")
  player.press_at(5000, "z")
  for time in [6500, 6600] {
    player.skip_to(time)
    player.tab.click("Later")
  }

  expect player.listen_to(13_500) == hits(:snare, [8250, 12_250])
  player.tab.click("Earlier")
  expect player.listen_to(17_000) == hits(:snare, [16_125]) and heard().size == 4
  player.tab.press("space")
  expect player.tab.is_visible("Resume")
}

test "move 3: the loop wraps round at both ends" {
  set_time_limit(120s)
  var player = start_recording()
  expect player.press_at(2000, "d") == [:hit(:kick)]
  player.press_at(4000, "z")
  expect player.listen_to(19_000) == hits(:kick, [6000, 10_000, 14_000])
  player.press_at(19_000, "left")
  expect player.listen_to(39_000) == hits(:kick, [25_875, 29_875, 33_875, 37_875])
  player.press_at(39_000, "right")
  expect player.listen_to(43_000) == hits(:kick, [42_000]) and heard().size == 9
}

test "move 4: a moved chord keeps its order, and its misses are studied" {
  var player = start_recording()
  player.press_at(3000, "j f d")
  player.press_at(4000, "z")
  player.press_at(5000, "right")
  chord: List<Sound> = [:hit(:hi_hat), :hit(:snare), :click(:kick)]
  expect player.listen_to(20_000)
    == [7125, 11_125, 15_125].flat_map(time => chord.map(sound => (time, sound)))
  expect player.score() == "Hits 8, Misses 4"
  expect player.tab.texts(css(".caption h2")) == ["One more arm, at the left ribs!"]
}

test "move 5: a move doesn't end a layer, and Undo doesn't take it back" {
  var player = start_recording()
  for (time, key) in [(2500, "d"), (4000, "z"), (4500, "z"), (5000, "f"), (7500, "right")] {
    player.press_at(time, key)
  }

  player.press_at(8000, "j")
  expect player.is_recording() and player.size() == "Loop: 3 notes"
  expect player.listen_to(13_500) == [
    (9125, :hit(:snare)), (10_625, :hit(:kick)), (12_000, :hit(:hi_hat)), (13_125, :hit(:snare)),
  ]
  player.press_at(13_500, "backspace")
  expect player.size() == "Loop: 1 note" and player.listen_to(18_000) == hits(:kick, [14_625])
}

test "move 6: the loop moves while paused or stopped, and a held key moves it once" {
  set_time_limit(120s)
  var player = start_recording()
  player.press_at(3000, "f")
  player.press_at(4000, "z")
  player.press_at(5000, "space right right right")
  player.tab.key_down("right")
  for _ in 0..10 {
    wait(100ms)
    player.tab.key_repeat("right")
  }

  player.tab.key_up("right")
  player.start("Start over")
  expect player.listen_to(4000) == hits(:snare, [3500])
  player.skip_to(141_000)
  for moves in 1..=32 {
    expect player.press_at(141_000, "left").is_empty()
    expect player.filled_steps() == [(44 - moves) % 32 + 1]
  }

  player.start("Play again")
  expect player.listen_to(4000) == hits(:snare, [3500])
}

test "move 7: both are unavailable with an empty loop, and in a demo" {
  set_time_limit(120s)
  var player = start_recording()
  player.press_at(1000, "right")
  expect player.available() == ["Record"]
  player.press_at(3000, "f")
  expect player.available() == controls and player.listen_to(8000) == hits(:snare, [7000])
  player.skip_to(141_000)
  player.start("Watch a demo")
  player.press_at(0, "left")
  expect player.available().is_empty() and player.filled_steps() == [9]
  player.skip_to(6560)
  player.tab.click("Take over")
  expect player.available() == controls and player.listen_to(8000) == hits(:snare, [7000])
}

test "Earlier and Later show their keys, and leave Space to the song however they're used" {
  set_time_limit(120s)
  var player = start_recording()
  player.press_at(3000, "f")
  expect player.tab.texts(css(".earlier, .later")) == ["Earlier ←", "Later →"]
  expect ["Earlier", "Later"].map(name => player.tab.attribute(name, "aria-keyshortcuts") else "")
    == ["ArrowLeft", "ArrowRight"]
  (control, key, step) = each(
    ("Earlier", "", 8),
    ("Later", "", 10),
    ("Earlier", "enter", 8),
    ("Later", "space", 10),
    ("Later", "left", 8),
    ("Start over", "right", 10),
  )
  if key == "" { player.tab.click(control) } else { player.tab.press_in(control, key) }
  player.press_at(4000, "space")
  expect player.tab.is_visible("Resume") and player.filled_steps() == [step]
  expect player.is_recording() and heard().size == 1
}

test "a note that's moved across the playing step is heard once that time round, paused or not" {
  set_time_limit(120s)
  (time, key, times) = each(
    (3050, "right", [7125, 11_125, 15_125]),
    (6950, "left", [7000, 10_875, 14_875]),
    (7050, "right", [11_125, 15_125]),
  )
  var player = start_recording()
  player.press_at(3000, "f")
  if each(true, false) {
    player.press_at(time, key)
  } else {
    player.press_at(time, "space {key} space")
    player.time -= time % 125
  }

  expect player.listen_to(18_000) == hits(:snare, times)
}

test "a note that's moved round the loop's end is heard once that time round" {
  (written, key, times) = each((2000, "left", [13_875]), (5875, "right", [9875, 10_000]))
  var player = start_recording()
  player.press_at(written, "f")
  player.press_at(7000, key)
  expect player.listen_to(13_900) == hits(:snare, times)
}

test "a note that a move held back is on its new step after Start over" {
  var player = start_recording()
  player.press_at(3000, "f")
  player.press_at(6950, "left")
  player.start("Start over")
  expect player.listen_to(8000) == hits(:snare, [2875, 6875])
}

test "a note that a demo passed over is heard if it's moved ahead, but not twice in the next song" {
  set_time_limit(120s)
  var player = start_recording()
  player.press_at(3000, "f")
  player.skip_to(141_000)
  player.start("Watch a demo")
  player.skip_to(7050)
  player.tab.click("Take over")
  player.press_at(7050, "right")
  expect player.listen_to(8000).map(sound => sound.0) == [7125]
  player.start("Start over")
  player.press_at(3150, "right")
  expect player.listen_to(8000) == hits(:snare, [7250])
}

test "a move leaves the rest of the page as it was, and a browser's shortcut moves nothing" {
  var player = start_recording()
  player.press_at(3000, "j f d")
  player.skip_to(23_500)
  screen = player.tab.screen()
  player.press_at(23_500, "alt+right ctrl+right meta+right left")
  expect player.tab.screen() == screen and player.filled_steps() == [8]
  expect player.lit_steps() == [12]
    and player.listen_to(27_000).map(sound => sound.0) == [26_875; 3]
}

test "a full loop that's moved half way round in a pause still plays each note once" {
  set_time_limit(120s)
  var player = start_recording()
  for step in 0..32 { player.press_at(2000 + step * 125, "q w e r t y u i") }
  player.press_at(7875, "space {each("left ", "right ").repeat(16)} space")
  player.skip_to(9999)
  expect heard().size == 2 * 256
  expect player.listen_to(11_999).map(sound => sound.0)
    == List.filled_by(128, note => 10_000 + note / 8 * 125)
}

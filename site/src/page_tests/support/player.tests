import test_tabs { BrowserTab, open_tab, wait }
import ../../audio/speaker { Sound, Speaker }
import ../../rules/kit { Drum }
import ./helpers { heard }

// Plays the page by the song's clock, in milliseconds.
pub data Player { tab: BrowserTab, time: Int = 0 }

pub fn start_recording() -> Player {
  tab = open_tab("/")
  tab.set_frame_rate(4)
  tab.click("Record")
  tab.click("Start the song")
  Player { tab }
}

// Waits until `time`, and returns what was heard on the way and when. It looks just before each
// step and on it, so a sound between steps shows as a millisecond early.
pub fn Player.listen_to(edit self, time: Int) -> List<(Int, Sound)> {
  var sounds = List<(Int, Sound)>(), count = Speaker.play.calls.size
  while @time < time {
    @skip_to(min(time, @time + max(124 - @time % 125, 1)))
    if Speaker.play.calls.size == count { continue }
    for sound in heard()[count..] { sounds.push((@time, sound)) }
    count = Speaker.play.calls.size
  }

  sounds
}

// What `listen_to` returns if it hears just this drum, at these times.
pub fn hits(drum: Drum, times: [Int]) -> List<(Int, Sound)> {
  times.map(time => (time, Sound.hit(drum)))
}

pub fn Player.skip_to(edit self, time: Int) {
  wait(Duration.from_ms(time - @time))
  @time = time
}

// Presses the keys at one instant, and returns what's heard at once.
pub fn Player.press_at(edit self, time: Int, keys: Str) -> ignorable List<Sound> {
  @skip_to(time)
  earlier = heard().size
  for key in keys.words() { @tab.press(key) }
  heard()[earlier..]
}

// Clicks a button that starts the song from the top.
pub fn Player.start(edit self, button: Str) {
  @tab.click(button)
  @time = 0
}

pub fn Player.is_recording(self) -> Bool { @tab.is_checked("Record") }

pub const loop_controls: List<Str> = ["Earlier", "Later", "Record", "Undo", "Clear"]

pub fn Player.available(self) -> List<Str> {
  loop_controls.filter(control => @tab.is_enabled(control))
}

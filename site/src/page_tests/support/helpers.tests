import test_tabs { BrowserTab, css, open_tab, wait }
import ../../audio/band { Note }
import ../../audio/speaker { Sound, Speaker }

pub data SilentSpeaker { is_sleeping: Bool = false }

pub SilentSpeaker is Speaker {
  fn prepare(self) {}
  fn wake(self) {}
  fn is_asleep(self) -> Bool { @is_sleeping }
  fn wait_for_change(self) -> Speaker.wait_for_change { :never_will }
  fn play(self, _sound: Sound) {}
  fn accompany(self, _note: Note, _delay_ms: Int) {}
}

// Every sound that a press has made so far.
pub fn heard() -> List<Sound> { Speaker.play.calls.map(call => call.args.sound) }

pub fn caption_of(tab: BrowserTab) -> List<Text> { tab.texts(css(".caption > *")) }
pub fn score_of(tab: BrowserTab) -> List<Text> { tab.texts(css(".score div")) }

pub fn start_song() -> BrowserTab {
  tab = open_tab("/")
  tab.set_frame_rate(4)
  tab.click("Start the song")
  tab
}

// Starts the song, presses the keys together 5 s into each of six passes, and stops at 128 s.
pub fn grow_eight_arms(keys: Str) -> BrowserTab {
  tab = start_song()
  wait(5s)
  for _ in 0..6 {
    for key in keys.chars { tab.press("{key}") }
    wait(20s)
  }

  wait(3s)
  tab
}

// Each key gets half a second, which is time enough for any hand.
pub fn play_slowly(tab: BrowserTab, keys: Str) {
  for key in keys.chars {
    tab.press("{key}")
    wait(500ms)
  }
}

// Leaves the song playing at 4 s, with Record off and a snare on the loop's ninth step.
pub fn make_one_note_loop(tab: BrowserTab) {
  tab.set_frame_rate(4)
  tab.click("Record")
  tab.click("Start the song")
  wait(3s)
  tab.press("f")
  wait(1s)
  tab.press("z")
}

pub fn loop_size(tab: BrowserTab) -> Text { tab.texts(css("#loop-size")).join("") }

pub fn filled_steps(tab: BrowserTab) -> List<Int> { steps_matching(tab, " div") }
pub fn lit_steps(tab: BrowserTab) -> List<Int> { steps_matching(tab, ".playing") }

// These count from one, as a person would.
fn steps_matching(tab: BrowserTab, selector: Str) -> List<Int> {
  List
    .filled_by(32, slot => slot + 1)
    .filter(step => tab.count(css(".step:nth-child({step}){selector}")) == 1)
}

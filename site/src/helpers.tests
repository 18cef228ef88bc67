import ./audio/speaker { Sound, Speaker }

pub data SilentSpeaker {}

pub SilentSpeaker is Speaker {
  fn prepare(self) {}
  fn wake(self) {}
  fn play(self, _sound: Sound) {}
}

// Every sound that a press has made so far.
pub fn heard() -> List<Sound> { Speaker.play.calls.map(call => call.args.sound) }

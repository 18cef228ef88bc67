// The Band switch, and the band's cues.
import ../audio/band
import ../audio/speaker { Speaker }
import ../rules/song { Step }
import ./playback

pub var has_band = true

// The band has been given its notes for this many steps of the song.
var steps_cued = 0

pub fn set_band(is_on: Bool) {
  claim identical(playback.show, old playback.show)

  @has_band = is_on
}

pub fn rewind() { @steps_cued = 0 }

// The band is given its notes a step ahead, so that a busy page can't make it stumble.
pub fn cue(steps_ahead: Int, delay_ms: Int) {
  if not @has_band { return }
  :song(current) = playback.show.phase else return
  step = Step.of(current + steps_ahead) else return
  if step < @steps_cued { return }
  @steps_cued = step + 1
  for note in band.notes_at(song.position(step)) { Speaker.accompany(note, delay_ms) }
}

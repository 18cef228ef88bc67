// The tune that the band plays, in E minor. The band has no drums, so every drum that's heard is
// somebody's press.
import ../rules/song { Position }

// Pitches are MIDI note numbers. Each instrument is synthesized once, at its `home` pitch.
pub table Instrument | home: Int {
  bass               | 43
  keys               | 62
  lead               | 76
}

pub data Note { instrument: Instrument, pitch: Int }

table Chord | root: Int | voicing: [Int] {
  e_minor   | 40        | [59, 64, 67]
  e_major   | 40        | [59, 64, 68]
  c         | 36        | [60, 64, 67]
  d         | 38        | [57, 62, 66]
  g         | 43        | [59, 62, 67]
  b7        | 35        | [57, 63, 66]
}

// These have an entry for each bar of a pass. A melody's notes are pairs of a tick and a pitch.
const chords: List<Chord> = [:e_minor, :e_minor, :e_minor, :c, :d, :c, :g, :d, :e_minor, :b7]

const melody: List<List<(Int, Int)>> = [
  [(0, 64), (1, 67), (2, 71), (3, 76), (4, 79), (5, 83), (6, 88)],
  [],
  [(10, 71), (12, 74), (14, 76)],
  [],
  [(8, 69), (10, 71), (12, 72), (14, 74)],
  [(0, 76), (3, 76), (6, 79), (8, 76), (10, 74), (12, 76)],
  [(0, 74), (3, 71), (6, 74), (12, 71), (14, 74)],
  [(0, 78), (3, 78), (6, 81), (8, 78), (10, 76), (12, 74)],
  [(0, 76), (3, 71), (6, 76), (12, 79), (14, 76)],
  [(0, 75), (4, 71), (8, 75), (12, 78)],
]

pub fn notes_at(position: Position) -> List<Note> {
  tick = position.tick
  match position.section() {
    :count_in => if tick % 4 == 0 {
      [Note { instrument: :lead, pitch: if tick == 0 { 83 } else { 76 } }]
    } else {
      []
    }
    :ending => if tick is 0 | 3 | 6 | 12 { bass_note(:e_major, 0) + stab(:e_major) } else { [] }
    :new_arm | :verse => verse(chords[position.bar], tick) + lead(position)
    :chorus => chorus(chords[position.bar], tick) + lead(position)
    :study => tiptoe(chords[position.bar], tick) + lead(position)
  }
}

fn verse(chord: Chord, tick: Int) -> List<Note> {
  match tick {
    0 | 3 | 8 => bass_note(chord, 0)
    6 | 14 => bass_note(chord, 12)
    10 => bass_note(chord, 7)
    4 | 12 => stab(chord)
    else => []
  }
}

fn chorus(chord: Chord, tick: Int) -> List<Note> {
  match tick % 4 {
    0 => bass_note(chord, 0)
    2 => bass_note(chord, 12) + stab(chord)
    else => []
  }
}

fn tiptoe(chord: Chord, tick: Int) -> List<Note> {
  match tick {
    0 => bass_note(chord, 0) + stab(chord)
    4 | 8 | 12 => bass_note(chord, 12)
    else => []
  }
}

fn bass_note(chord: Chord, interval: Int) -> List<Note> {
  [Note { instrument: :bass, pitch: chord.root + interval }]
}

fn stab(chord: Chord) -> List<Note> {
  chord.voicing.map(pitch => Note { instrument: :keys, pitch })
}

fn lead(position: Position) -> List<Note> {
  melody[position.bar]
    .filter(((tick, _)) => tick == position.tick)
    .map(((_, pitch)) => Note { instrument: :lead, pitch })
}

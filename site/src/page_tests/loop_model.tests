// A plain loop that follows "The loop" in README.md, and shares no code with the real one. It goes
// by the song's time in milliseconds, and is compared with the page over random sessions.
import random
import test_tabs { BrowserTab, open_tab, wait }
import ../audio/speaker { Speaker }
import ../rules/kit { Drum }
import ./support/helpers { SilentSpeaker, heard, loop_size }

with test_tabs, Speaker = SilentSpeaker {}

// `due` is when the note will be pressed this time round, if that's still to come.
data PlainNote { drum: Drum, offset: Int, written_at: Int, due: Int? = none }

data Model {
  layers: List<List<PlainNote>> = [],
  is_recording: Bool = false,
  is_paused: Bool = false,
  time: Int = 0,
  pressed: List<Drum> = [],
}

// How far round the loop is, if it's a verse or a chorus.
fn offset_at(time: Int) -> Int? {
  since_verse = time % 20_000 - 2000
  if 0 <= since_verse < 16_000 { since_verse % 4000 } else { none }
}

fn Model.notes(self) -> List<PlainNote> { @layers.flat_map(layer => layer) }

fn Model.press(edit self, drum: Drum) {
  @pressed.push(drum)
  if @is_paused or not @is_recording { return }
  earlier = @time - @time % 125
  nearest = if @time - earlier < earlier + 125 - @time { earlier } else { earlier + 125 }
  offset = offset_at(nearest) else return
  there = @notes().filter(note => note.offset == offset)
  if there.size == 8 or there.any(note => note.drum == drum) { return }
  @layers[@layers.size - 1].push(PlainNote { drum, offset, written_at: nearest })
}

fn Model.slide(edit self, distance: Int) {
  for edit layer in @layers {
    for edit note in layer {
      note.offset = (note.offset + distance).floor_mod(4000)
      if note.due is not none and offset_at(@time) is some(playing) and note.offset > playing {
        note.due = @time - playing + note.offset
      }
    }
  }
}

fn Model.let_pass(edit self, time: Int) {
  if @is_paused { return }
  for _ in 0..time {
    @time += 1
    if @time % 125 != 0 { continue }
    for edit layer in @layers {
      for edit note in layer {
        if offset_at(@time) == 0 and note.written_at < @time { note.due = @time + note.offset }
        if note.due != @time { continue }
        @pressed.push(note.drum)
        note.due = none
      }
    }
  }
}

type Move = press | chord | glance | listen | record | undo | clear | slide | pause | start_over

table weight(move: Move) -> Int {
  :press or :glance or :slide => 14
  :listen or :record          => 7
  :pause                      => 4
  :undo or :chord             => 2
  :clear or :start_over       => 1
}

fn make(move: Move, roll: Int, tab: BrowserTab, edit model: Model) {
  match move {
    :press | :chord => for index in 0..(if move == :chord { 9 } else { 1 }) {
      drum = Drum.all[roll % 3 + index]
      tab.press(drum.cap.lower_ascii())
      model.press(drum)
    }
    :glance | :listen => {
      time = if move == :glance {
        [1, 61, 62, 63, 125][roll % 5]
      } else {
        [1875, 3875, 4000][roll % 3]
      }

      wait(Duration.from_ms(time))
      model.let_pass(time)
    }
    :record => {
      tab.press("z")
      model.is_recording = not model.is_recording
      if model.is_recording { model.layers.push([]) }
    }
    :undo => {
      tab.press("backspace")
      if model.layers.find_last_where(layer => not layer.is_empty()) is some(latest) {
        model.layers[latest].clear()
      }
    }
    :clear => {
      if not model.notes().is_empty() { tab.click("Clear") }
      for edit layer in model.layers { layer.clear() }
    }
    :slide => for _ in 0..[1, 1, 1, 2, 9][roll % 5] {
      tab.press(if roll % 2 == 0 { "left" } else { "right" })
      model.slide(if roll % 2 == 0 { -125 } else { 125 })
    }
    :pause => {
      tab.press("space")
      model.is_paused = not model.is_paused
      model.time -= model.time % 125
    }
    :start_over => {
      tab.click("Start over")
      model.is_paused = false
      model.time = 0
      for edit layer in model.layers {
        for edit note in layer { note = PlainNote { ..note, written_at: 0, due: none } }
      }
    }
  }
}

test "the page presses what the plain loop does, in the same order" {
  set_time_limit(240s)
  var dice = random.new(u32(each(0..30))), model = Model {}
  moves = Move.all.flat_map(move => List.filled(weight(move), move))
  earlier = heard().size
  tab = open_tab("/")
  tab.set_frame_rate(4)
  tab.press("space")
  make(:record, 0, tab, edit model)
  for _ in 0..130 {
    // The song's end is left to the other tests.
    if model.time > 135_000 { break }
    make(moves[dice.below(moves.size)], dice.below(15), tab, edit model)
    drums = heard()[earlier..].map(sound => match sound {
      :hit(drum) | :click(drum) => drum
    })

    expect drums == model.pressed and tab.is_checked("Record") == model.is_recording
    notes = model.notes().size
    size = if notes == 0 { "empty" } else { notes.with_noun("note", "notes") }
    expect loop_size(tab) == "Loop: {size}"
  }
}

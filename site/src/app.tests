import test_tabs { BoundingBox, BrowserTab, css, open_blank_tab, open_tab, wait }
import ./audio/speaker { Sound, Speaker }
import ./helpers { SilentSpeaker, grow_eight_arms, heard, start_song }
import ./rules/kit { Drum }

with test_tabs, Speaker = SilentSpeaker {}

test "the kit shows twenty keys, and dims the six that two arms can't reach" {
  tab = open_tab("/")
  expect tab.texts(css(".piece .letter")).join("") == "QWERTYUIOPASDFGHJKL;"
  expect tab.texts(css(".too-far .letter")).join("") == "QTYPA;"
}

test "each key makes its one sound before any time has passed" {
  tab = open_tab("/")
  for index, drum in Drum.all {
    tab.press(drum.cap.lower_ascii())
    expect heard().size == index + 1
    expect heard()[index] == if "QTYPA;".contains(drum.cap) { :click(drum) } else { :hit(drum) }
    wait(500ms)
  }
}

test "three keys at once make two hits and a click" {
  tab = open_tab("/")
  for key in ["d", "j", "f"] { tab.key_down(key) }
  expect heard() == [:hit(:kick), :hit(:hi_hat), :click(:snare)]
}

test "a hand's 90 ms are real time, after a rest and between frames" {
  (gap, second) = each((89ms, Sound.click(:kick)), (90ms, Sound.hit(:kick)))
  tab = open_tab("/")
  tab.set_frame_rate(each(4, 60))
  for _ in 0..2 {
    // The picture has settled by then, so no frame has looked at the clock lately.
    wait(5s)
    tab.press("d")
    wait(gap)
    tab.press("d")
  }

  expect heard() == [:hit(:kick), second, :hit(:kick), second]
}

test "a held key sounds once, and a browser's shortcut not at all" {
  tab = open_tab("/")
  tab.key_down("f")
  wait(1s)
  tab.key_repeat("f")
  tab.key_up("f")
  for key in ["ctrl+f", "alt+d", "meta+k", "z"] { tab.press(key) }
  tab.press("shift+j")
  expect heard() == [:hit(:snare), :hit(:hi_hat)]
}

test "a mouse plays a drum with its main button" {
  tab = open_tab("/")
  tab.click(css("#drum-cowbell"))
  tab.right_click(css("#drum-ride"))
  expect heard() == [:hit(:cowbell)]
}

test "a click alone is one press, and so is a mouse that's held" {
  tab = open_tab("/")
  tab.fire_event(css("#drum-snare"), "click")
  wait(1s)
  tab.fire_event(css("#drum-gong"), "click")
  expect heard() == [:hit(:snare), :click(:gong)]
  tab.hover(css("#drum-snare"))
  tab.pointer_down()
  expect heard()[2..] == [:hit(:snare)]
  wait(2s)
  tab.pointer_up()
  expect heard().size == 3
}

// The first two arms can't reach the gong, so it's dim until the third grows.
fn expect_one_sound_each(tab: BrowserTab, headline: Str, gong: Sound) {
  expect tab.has_text(css(".caption h2"), headline)
  earlier = heard().size
  tab.click(css("#drum-gong"))
  tab.press("l")
  tab.click(css("#drum-conga"))
  expect heard()[earlier..earlier + 2] == [gong, :hit(:conga)] and heard().size == earlier + 3
}

test "a key or a mouse makes one sound in every part of the show, on a dim drum too" {
  set_time_limit(120s)
  tab = open_tab("/")
  tab.set_frame_rate(4)
  expect_one_sound_each(tab, "Tap the keys", :click(:gong))
  tab.press("space")
  for (time, headline) in [(1s, "One, two"), (2s, "Verse 1"), (8s, "Chorus 1"), (8s, "Studying")] {
    wait(time)
    expect_one_sound_each(tab, headline, :click(:gong))
  }

  wait(1s)
  expect_one_sound_each(tab, "One more arm", :hit(:gong))
  tab.press("space")
  wait(1s)
  expect_one_sound_each(tab, "Paused", :hit(:gong))
  tab.press("space")
  for (time, headline) in [(119s, "Big finish"), (2s, "Encore")] {
    wait(time)
    expect_one_sound_each(tab, headline, :hit(:gong))
  }
}

test "each finger sounds as it lands, and not again as it slides or lifts" {
  tab = open_tab("/")
  tab.finger_down(css("#stage"), -285, 190, finger: 1)
  tab.finger_down(css("#stage"), 172, 175, finger: 2)
  expect heard() == [:hit(:kick), :hit(:hi_hat)]
  tab.finger_move(css("#stage"), 285, 160, finger: 2)
  tab.finger_up(finger: 1)
  tab.finger_up(finger: 2)
  expect heard().size == 2
}

test "a finger on a sleeping kit takes no hand, and counts for nothing"
    with Speaker = SilentSpeaker { is_sleeping: true } {
  tab = start_song()
  expect tab.texts(css("[role=status] p")).is_empty()
  for drum in ["gong", "kick", "hi_hat"] { tab.tap(css("#drum-{drum}")) }
  expect tab.texts(css("[role=status] p")) == ["Tap to wake the kit"]
  expect heard().is_empty() and tab.texts(css(".score div")) == ["Hits 0", "Misses 0"]
  for key in ["d", "j"] { tab.press(key) }
  expect heard() == [:hit(:kick), :hit(:hi_hat)]
}

test "the words that ask for a tap are over the kit, and a mouse plays through them"
    with Speaker = SilentSpeaker { is_sleeping: true } {
  tab = open_blank_tab()
  tab.add_touch_screen()
  tab.visit("/")
  for (width, height) in windows {
    kit = kit_in(tab, width, height)
    words = tab.bounding_box(css(".wake-hint p"))
    expect words.x >= kit.x and words.x + words.width <= kit.x + kit.width
    expect words.y >= kit.y and words.y + words.height <= kit.y + kit.height

    // This fails if anything but the stage would take the pointer there.
    tab.point_at(css("#stage"), 0, -32)
  }
}

test "the whole kit and the main button fit a phone, either way up, and a laptop" {
  (width, height) = each((360, 700), (740, 360), (1280, 800))
  tab = open_tab("/")
  tab.resize(width, height)
  tab.click("Watch a demo")
  expect not tab.overflows_horizontally(css("html"))
  for box in tab.bounding_boxes(css(".piece, #play")) {
    expect box.x >= 0.0 and box.x + box.width <= F64(width)
    expect box.y >= 0.0 and box.y + box.height <= F64(height)
  }
}

const windows: List<(Int, Int)> = [
  (320, 568), (360, 700), (568, 320), (667, 375), (740, 360), (920, 600), (1110, 700),
]

// Checks that the loop's parts and the footer's are in the window and clear of each other, and
// finds the kit.
fn kit_in(tab: BrowserTab, width: Int, height: Int) -> BoundingBox {
  tab.resize(width, height)
  parts =
    tab.bounding_boxes(css(".loop > *, .timeline, .credits li > *, .caption > *, .buttons > *"))
  for index, box in parts {
    expect box.x >= 0.0 and box.x + box.width <= F64(width) and box.y + box.height <= F64(height)
    expect not parts[..index].any(other => other.overlaps(box))
  }

  tab.bounding_box(css("#stage"))
}

test "the footer fits, and never moves the kit, from the warm-up to the encore" {
  set_time_limit(240s)
  tab = open_tab("/")
  tab.set_frame_rate(4)
  kits = windows.map(((width, height)) => kit_in(tab, width, height))

  // The demo has the most buttons. This sees its count-in, a verse, a chorus and a new arm.
  tab.click("Watch a demo")
  for time in [1s, 2s, 12s, 6s] {
    wait(time)
    expect windows.map(((width, height)) => kit_in(tab, width, height)) == kits
  }

  tab.click("Take over")
  wait(2m)
  expect tab.count(css(".credits li")) == 6
  expect windows.map(((width, height)) => kit_in(tab, width, height)) == kits
}

test "the longest list of drums that are out of reach fits too" {
  set_time_limit(240s)
  tab = grow_eight_arms("sdfgqwet")
  expect tab.has_text(css(".caption p"), "Out of reach: Sizzle, Timbale.")
  for (width, height) in windows { _ = kit_in(tab, width, height) }
}

// Each window has the width that the kit was drawn at there, before there was a loop.
const earlier_kits: List<(Int, Int, F64)> = [
  (320, 568, 320), (360, 700, 360), (390, 664, 390), (390, 790, 390), (390, 844, 390),
  (568, 270, 305), (568, 320, 388), (667, 375, 479), (740, 360, 454), (844, 390, 504),
  (932, 430, 571), (520, 560, 489), (768, 1024, 768), (920, 600, 853), (1110, 700, 979),
  (1280, 800, 1145), (480, 320, 340), (800, 500, 687), (360, 560, 360),
]

test "the loop's panel covers no drum, and leaves the kit nine tenths of its size" {
  set_time_limit(240s)
  tab = start_song()
  tab.click("Record")
  wait(2s)
  for _ in 0..13 {
    for key in "qwertyui".chars { tab.press("{key}") }
    wait(125ms)
  }

  tab.press("space")
  wait(2s)
  expect tab.texts(css("#loop-size")) == ["Loop: 104 notes"]
  for (width, height, earlier_width) in earlier_kits {
    kit = kit_in(tab, width, height)
    expect min(kit.width, kit.height * 1120.0 / 675.0) >= 0.9 * earlier_width
    drums = tab.bounding_boxes(css(".piece"))
    for cover in tab.bounding_boxes(css(".loop, h1, .score, .turn-hint")) {
      expect not drums.any(drum => drum.overlaps(cover))
    }

    expect not tab.bounding_box(css(".loop")).overlaps(tab.bounding_box(css(".score")))
    expect not tab.overflows_horizontally(css("html, .loop, .loop > *, .buttons > *"))
    expect tab.texts(css(".loop kbd")) == ["←", "→", "Z", "Backspace"]
  }
}

test "a full loop plays through the song, and its large counts fit" {
  set_time_limit(600s)
  tab = start_song()
  tab.click("Record")
  wait(2s)
  for _ in 0..32 {
    for key in "qetypa;f".chars { tab.press("{key}") }
    wait(125ms)
  }

  for time in [11s, 4s, 120s] {
    wait(time)
    for (width, height) in windows {
      _ = kit_in(tab, width, height)
      score = tab.bounding_box(css(".score"))
      expect not tab.bounding_boxes(css(".piece, .loop")).any(box => box.overlaps(score))
    }
  }

  expect tab.texts(css("#loop-size")) == ["Loop: 256 notes"] and heard().size == 28 * 256
}

// Returns whether the words are shown.
fn expect_turn_hint_clear(tab: BrowserTab, width: Int, height: Int) -> ignorable Bool {
  tab.resize(width, height)
  if not tab.is_visible("Turn sideways for bigger drums.") { return false }
  words = tab.bounding_box(css(".turn-hint"))
  expect not tab.bounding_boxes(css(".piece, .margin, button, label"))
    .any(box => box.overlaps(words))
  true
}

test "the words about turning sideways are clear of the drums, or left out" {
  tab = open_tab("/")
  for (width, height) in [(520, 560), (320, 454)] { expect_turn_hint_clear(tab, width, height) }
  expect expect_turn_hint_clear(tab, 390, 664)
}

test "in any upright window those words are clear, and they're shown wherever there's room" {
  set_time_limit(240s)
  tab = open_tab("/")
  for width in 240..=600 by 60 {
    for height in width..=width + 360 by 20 {
      if expect_turn_hint_clear(tab, width, height) or width < 300 { continue }
      stage = tab.bounding_box(css("#stage"))
      floor = stage.y + stage.height
      expect tab.bounding_boxes(css(".piece")).any(drum => drum.y + drum.height > floor - 40.0)
    }
  }
}

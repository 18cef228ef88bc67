// How the page fits each window.
import test_tabs { BoundingBox, BrowserTab, css, open_blank_tab, open_tab, wait }
import ../audio/speaker { Speaker }
import ./support/helpers { SilentSpeaker, grow_eight_arms, heard, loop_size, start_song }

with test_tabs, Speaker = SilentSpeaker {}

const windows: List<(Int, Int)> = [
  (320, 568), (360, 700), (568, 320), (667, 375), (740, 360), (920, 600), (1110, 700),
]

// Checks that the loop's parts and the footer's are in the window and clear of each other, and
// finds the kit.
fn kit_in(tab: BrowserTab, width: Int, height: Int) -> BoundingBox {
  tab.resize(width, height)
  parts =
    tab.bounding_boxes(css(".loop > *, .timeline, .credits li > *, .caption > *, .buttons > *"))
  for index, box in parts {
    expect box.x >= 0.0 and box.x + box.width <= F64(width) and box.y + box.height <= F64(height)
    expect not parts[..index].any(other => other.overlaps(box))
  }

  tab.bounding_box(css("#stage"))
}

test "the words that ask for a tap are over the kit, and a mouse plays through them"
    with Speaker = SilentSpeaker { is_sleeping: true } {
  tab = open_blank_tab()
  tab.add_touch_screen()
  tab.visit("/")
  for (width, height) in windows {
    kit = kit_in(tab, width, height)
    words = tab.bounding_box(css(".wake-hint p"))
    expect words.x >= kit.x and words.x + words.width <= kit.x + kit.width
    expect words.y >= kit.y and words.y + words.height <= kit.y + kit.height

    // This fails if anything but the stage would take the pointer there.
    tab.point_at(css("#stage"), 0, -32)
  }
}

test "the whole kit and the main button fit a phone, either way up, and a laptop" {
  (width, height) = each((360, 700), (740, 360), (1280, 800))
  tab = open_tab("/")
  tab.resize(width, height)
  tab.click("Watch a demo")
  expect not tab.overflows_horizontally(css("html"))
  for box in tab.bounding_boxes(css(".piece, #play")) {
    expect box.x >= 0.0 and box.x + box.width <= F64(width)
    expect box.y >= 0.0 and box.y + box.height <= F64(height)
  }
}

test "the footer fits, and never moves the kit, from the warm-up to the encore" {
  set_time_limit(240s)
  tab = open_tab("/")
  tab.set_frame_rate(4)
  kits = windows.map(((width, height)) => kit_in(tab, width, height))

  // The demo has the most buttons. This sees its count-in, a verse, a chorus and a new arm.
  tab.click("Watch a demo")
  for time in [1s, 2s, 12s, 6s] {
    wait(time)
    expect windows.map(((width, height)) => kit_in(tab, width, height)) == kits
  }

  tab.click("Take over")
  wait(2m)
  expect tab.count(css(".credits li")) == 6
  expect windows.map(((width, height)) => kit_in(tab, width, height)) == kits
}

test "the longest list of drums that are out of reach fits too" {
  set_time_limit(240s)
  tab = grow_eight_arms("sdfgqwet")
  expect tab.has_text(css(".caption p"), "Out of reach: Sizzle, Timbale.")
  for (width, height) in windows { _ = kit_in(tab, width, height) }
}

// Each window has the width that the kit was drawn at there, before there was a loop.
const earlier_kits: List<(Int, Int, F64)> = [
  (320, 568, 320), (360, 700, 360), (390, 664, 390), (390, 790, 390), (390, 844, 390),
  (568, 270, 305), (568, 320, 388), (667, 375, 479), (740, 360, 454), (844, 390, 504),
  (932, 430, 571), (520, 560, 489), (768, 1024, 768), (920, 600, 853), (1110, 700, 979),
  (1280, 800, 1145), (480, 320, 340), (800, 500, 687), (360, 560, 360),
]

test "the loop's panel covers no drum, and leaves the kit nine tenths of its size" {
  set_time_limit(240s)
  tab = start_song()
  tab.click("Record")
  wait(2s)
  for _ in 0..13 {
    for key in "qwertyui".chars { tab.press("{key}") }
    wait(125ms)
  }

  tab.press("space")
  wait(2s)
  expect loop_size(tab) == "Loop: 104 notes"
  for (width, height, earlier_width) in earlier_kits {
    kit = kit_in(tab, width, height)
    expect min(kit.width, kit.height * 1120.0 / 675.0) >= 0.9 * earlier_width
    drums = tab.bounding_boxes(css(".piece"))
    for cover in tab.bounding_boxes(css(".loop, h1, .score, .turn-hint")) {
      expect not drums.any(drum => drum.overlaps(cover))
    }

    expect not tab.bounding_box(css(".loop")).overlaps(tab.bounding_box(css(".score")))
    expect not tab.overflows_horizontally(css("html, .loop, .loop > *, .buttons > *"))
    expect tab.texts(css(".loop kbd")) == ["←", "→", "Z", "Backspace"]
  }
}

test "a full loop plays through the song, and its large counts fit" {
  set_time_limit(600s)
  tab = start_song()
  tab.click("Record")
  wait(2s)
  for _ in 0..32 {
    for key in "qetypa;f".chars { tab.press("{key}") }
    wait(125ms)
  }

  for time in [11s, 4s, 120s] {
    wait(time)
    for (width, height) in windows {
      _ = kit_in(tab, width, height)
      score = tab.bounding_box(css(".score"))
      expect not tab.bounding_boxes(css(".piece, .loop")).any(box => box.overlaps(score))
    }
  }

  expect loop_size(tab) == "Loop: 256 notes" and heard().size == 28 * 256
}

// Returns whether the words are shown.
fn expect_turn_hint_clear(tab: BrowserTab, width: Int, height: Int) -> ignorable Bool {
  tab.resize(width, height)
  if not tab.is_visible("Turn sideways for bigger drums.") { return false }
  words = tab.bounding_box(css(".turn-hint"))
  expect not tab.bounding_boxes(css(".piece, .margin, button, label"))
    .any(box => box.overlaps(words))
  true
}

test "the words about turning sideways are clear of the drums, or left out" {
  tab = open_tab("/")
  for (width, height) in [(520, 560), (320, 454)] { expect_turn_hint_clear(tab, width, height) }
  expect expect_turn_hint_clear(tab, 390, 664)
}

test "in any upright window those words are clear, and they're shown wherever there's room" {
  set_time_limit(240s)
  tab = open_tab("/")
  for width in 240..=600 by 60 {
    for height in width..=width + 360 by 20 {
      if expect_turn_hint_clear(tab, width, height) or width < 300 { continue }
      stage = tab.bounding_box(css("#stage"))
      floor = stage.y + stage.height
      expect tab.bounding_boxes(css(".piece")).any(drum => drum.y + drum.height > floor - 40.0)
    }
  }
}

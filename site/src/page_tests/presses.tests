// What a key, a mouse or a finger plays.
import test_tabs { BrowserTab, css, open_tab, wait }
import ../audio/speaker { Sound, Speaker }
import ../rules/kit { Drum }
import ./support/helpers { SilentSpeaker, heard, score_of, start_song }

with test_tabs, Speaker = SilentSpeaker {}

test "each key makes its one sound before any time has passed" {
  tab = open_tab("/")
  for index, drum in Drum.all {
    tab.press(drum.cap.lower_ascii())
    expect heard().size == index + 1
    expect heard()[index] == if "QTYPA;".contains(drum.cap) { :click(drum) } else { :hit(drum) }
    wait(500ms)
  }
}

test "three keys at once make two hits and a click" {
  tab = open_tab("/")
  for key in ["d", "j", "f"] { tab.key_down(key) }
  expect heard() == [:hit(:kick), :hit(:hi_hat), :click(:snare)]
}

test "a hand's 90 ms are real time, after a rest and between frames" {
  (gap, second) = each((89ms, Sound.click(:kick)), (90ms, Sound.hit(:kick)))
  tab = open_tab("/")
  tab.set_frame_rate(each(4, 60))
  for _ in 0..2 {
    // The picture has settled by then, so no frame has looked at the clock lately.
    wait(5s)
    tab.press("d")
    wait(gap)
    tab.press("d")
  }

  expect heard() == [:hit(:kick), second, :hit(:kick), second]
}

test "a held key sounds once, and a browser's shortcut not at all" {
  tab = open_tab("/")
  tab.key_down("f")
  wait(1s)
  tab.key_repeat("f")
  tab.key_up("f")
  for key in ["ctrl+f", "alt+d", "meta+k", "z"] { tab.press(key) }
  tab.press("shift+j")
  expect heard() == [:hit(:snare), :hit(:hi_hat)]
}

test "a mouse plays a drum with its main button" {
  tab = open_tab("/")
  tab.click(css("#drum-cowbell"))
  tab.right_click(css("#drum-ride"))
  expect heard() == [:hit(:cowbell)]
}

test "a click alone is one press, and so is a mouse that's held" {
  tab = open_tab("/")
  tab.fire_event(css("#drum-snare"), "click")
  wait(1s)
  tab.fire_event(css("#drum-gong"), "click")
  expect heard() == [:hit(:snare), :click(:gong)]
  tab.hover(css("#drum-snare"))
  tab.pointer_down()
  expect heard()[2..] == [:hit(:snare)]
  wait(2s)
  tab.pointer_up()
  expect heard().size == 3
}

// The first two arms can't reach the gong, so it's dim until the third grows.
fn expect_one_sound_each(tab: BrowserTab, headline: Str, gong: Sound) {
  expect tab.has_text(css(".caption h2"), headline)
  earlier = heard().size
  tab.click(css("#drum-gong"))
  tab.press("l")
  tab.click(css("#drum-conga"))
  expect heard()[earlier..earlier + 2] == [gong, :hit(:conga)] and heard().size == earlier + 3
}

test "a key or a mouse makes one sound in every part of the show, on a dim drum too" {
  set_time_limit(120s)
  tab = open_tab("/")
  tab.set_frame_rate(4)
  expect_one_sound_each(tab, "Tap the keys", :click(:gong))
  tab.press("space")
  for (time, headline) in [(1s, "One, two"), (2s, "Verse 1"), (8s, "Chorus 1"), (8s, "Studying")] {
    wait(time)
    expect_one_sound_each(tab, headline, :click(:gong))
  }

  wait(1s)
  expect_one_sound_each(tab, "One more arm", :hit(:gong))
  tab.press("space")
  wait(1s)
  expect_one_sound_each(tab, "Paused", :hit(:gong))
  tab.press("space")
  for (time, headline) in [(119s, "Big finish"), (2s, "Encore")] {
    wait(time)
    expect_one_sound_each(tab, headline, :hit(:gong))
  }
}

test "each finger sounds as it lands, and not again as it slides or lifts" {
  tab = open_tab("/")
  tab.finger_down(css("#stage"), -285, 190, finger: 1)
  tab.finger_down(css("#stage"), 172, 175, finger: 2)
  expect heard() == [:hit(:kick), :hit(:hi_hat)]
  tab.finger_move(css("#stage"), 285, 160, finger: 2)
  tab.finger_up(finger: 1)
  tab.finger_up(finger: 2)
  expect heard().size == 2
}

test "a finger on a sleeping kit takes no hand, and counts for nothing"
    with Speaker = SilentSpeaker { is_sleeping: true } {
  tab = start_song()
  expect tab.texts(css("[role=status] p")).is_empty()
  for drum in ["gong", "kick", "hi_hat"] { tab.tap(css("#drum-{drum}")) }
  expect tab.texts(css("[role=status] p")) == ["Tap to wake the kit"]
  expect heard().is_empty() and score_of(tab) == ["Hits 0", "Misses 0"]
  for key in ["d", "j"] { tab.press(key) }
  expect heard() == [:hit(:kick), :hit(:hi_hat)]
}

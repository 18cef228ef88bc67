// What the stage shows, and which drum is at each point of it.
import test_tabs { BrowserTab, css, open_tab, wait }
import ../audio/speaker { Speaker }
import ../rules/kit { Drum }
import ./support/helpers { SilentSpeaker, heard, play_slowly, start_song }

with test_tabs, Speaker = SilentSpeaker {}

// Where an arm's stick ends, as "X Y".
fn stick_tip(tab: BrowserTab, socket: Str) -> Text {
  path = tab.attribute(css("#arm-{socket} .stick"), "d") else panic("the stick has no path")
  path.cut_text("L ").1 else panic("the stick's path has another form")
}

test "the kit shows twenty keys, and dims the six that two arms can't reach" {
  tab = open_tab("/")
  expect tab.texts(css(".piece .letter")).join("") == "QWERTYUIOPASDFGHJKL;"
  expect tab.texts(css(".too-far .letter")).join("") == "QTYPA;"
}

test "the hand that plays a drum is drawn on it, and later goes home" {
  tab = open_tab("/")
  expect tab.count(css(".arm")) == 2 and tab.texts(css("#arm-count")) == ["2"]
  (left_home, right_home) = (stick_tip(tab, "left_shoulder"), stick_tip(tab, "right_shoulder"))
  tab.press("e")
  expect stick_tip(tab, "left_shoulder") == "-275.0 -258.0"
  expect stick_tip(tab, "right_shoulder") == right_home
  tab.press("l")
  expect stick_tip(tab, "right_shoulder") == "392.0 130.0"
  wait(1s)
  expect stick_tip(tab, "left_shoulder") == left_home
}

test "the drummer winces at a click, and gets over it" {
  tab = open_tab("/")
  tab.press("f")
  expect tab.count(css(".mood-calm")) == 1
  tab.press("q")
  expect tab.count(css(".mood-wincing")) == 1
  wait(1s)
  expect tab.count(css(".mood-calm")) == 1
}

fn face_of(tab: BrowserTab) -> Text? { tab.attribute(css("#head"), "class") }

test "the drummer rocks out at a third quick press, and wears sunglasses except to wince" {
  set_time_limit(120s)
  tab = open_tab("/")
  tab.set_frame_rate(4)
  for (key, face) in [("d", "mood-calm"), ("j", "mood-calm"), ("f", "mood-rocking")] {
    wait(250ms)
    tab.press(key)
    expect face_of(tab) == face and tab.is_visible(css(".tongue")) == (key == "f")
  }

  wait(1s)
  expect face_of(tab) == "mood-calm"
  tab.click("Start the song")
  wait(141s)
  expect face_of(tab) == "mood-cool"
  for _ in 0..9 { tab.press("f") }
  expect face_of(tab) == "mood-wincing"
  wait(1s)
  expect face_of(tab) == "mood-cool"
}

test "a drum can be tapped through the stick that's on it" {
  tab = open_tab("/")
  tab.press("f")
  tab.point_at(css("#stage"), -168, 175)
  tab.pointer_down()
  expect heard() == [:hit(:snare), :hit(:snare)]
}

test "the edge of a drum plays that drum, and not its neighbor" {
  tab = open_tab("/")
  for (x, y) in [(318.0, 166.0), (196.0, 494.0), (412.0, 572.0)] {
    tab.point_at(css("main"), x, y)
    tab.pointer_down()
    tab.pointer_up()
    wait(1s)
  }

  expect heard() == [:hit(:china), :click(:taiko), :hit(:kick)]
}

test "the margin around a drum plays it too" {
  set_time_limit(120s)
  tab = open_tab("/")
  tab.set_frame_rate(4)
  for index, drum in Drum.all {
    // Nothing is drawn this far above the middle of a drum, unless it's a big one.
    tab.point_at(css("#stage"), F64(drum.place.x), F64(drum.place.y) - 42.0)
    tab.pointer_down()
    tab.pointer_up()
    expect heard()[index..] == [if "QTYPA;".contains(drum.cap) { :click(drum) } else { :hit(drum) }]
    wait(400ms)
  }
}

test "a clean hit lights its key, and bursts in the color of the hand that made it" {
  tab = open_tab("/")
  tab.press("k")
  tab.press("q")
  expect tab.texts(css(".struck .letter")) == ["K"]
  expect tab.attribute(css(".burst"), "stroke")
    == tab.attribute(css("#arm-right_shoulder .sleeve"), "stroke")
  wait(1s)
  expect tab.count(css(".struck")) == 0 and tab.count(css(".burst")) == 0
}

test "each click says why it happened" {
  tab = open_tab("/")
  for key in ["q", "d", "s"] { tab.press(key) }
  wait(100ms)
  tab.press("e")
  expect tab.texts(css(".glance")) == ["Too far!", "Hands full!", "Too quick!"]
  wait(1s)
  expect tab.count(css(".glance")) == 0
}

test "the stage counts each drum's misses, and what each socket would have rescued" {
  tab = start_song()
  play_slowly(tab, "ttqfa;")
  expect tab.count(css(".missed")) == 4 and tab.texts(css("#missed-splash")) == ["2"]
  expect tab.count(css(".bud")) == 7 and tab.count(css("#bud-left_neck")) == 1
  expect tab.count(css(".candidate")) == 0

  // The order is ribs, neck, waist, back and hip, with the left of each before the right.
  wait(16s)
  expect tab.texts(css(".candidate")).join(" ") == "2 1 2 2 2 1 3 0 0 0"
  expect tab.attribute(css(".favorite"), "id") == "candidate-left_back"

  wait(2s)
  expect tab.count(css("#arm-left_back")) == 1 and tab.count(css(".mood-amazed")) == 1
  expect tab.attribute(css(".fanfare"), "transform") == "translate(-250.0 -160.0)"
  expect tab.count(css(".missed, .bud, .candidate")) == 0
}

test "a miss during the study still counts, and an arm can play the moment that it's grown" {
  tab = start_song()
  wait(19_510ms)
  play_slowly(tab, ";")
  tab.press(";")
  expect heard() == [:click(:timbale), :hit(:timbale)]
  expect stick_tip(tab, "right_ribs") == "490.0 75.0"
  expect tab.count(css("[transform] > .arm")) == 0
}

test "a new arm springs out from nothing to its full size" {
  tab = start_song()
  wait(20s)
  expect tab.attribute(css("g:has(> #arm-left_ribs)"), "transform")
    == "translate(-76.0 4.0) scale(0)"
  wait(1s)
  expect (tab.attribute(css("g:has(> #arm-left_ribs)"), "transform") else "").ends_with("scale(1)")
}

test "a new arm's ring fades away, even in a pause" {
  tab = start_song()
  wait(20s)
  expect tab.attribute(css(".fanfare"), "opacity") == "1"
  tab.press("space")
  wait(10s)
  expect tab.attribute(css(".fanfare"), "opacity") == "0"
}

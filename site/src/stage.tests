import test_tabs { BrowserTab, css, open_tab, wait }
import ./audio/speaker { Speaker }
import ./helpers { SilentSpeaker, heard }

with test_tabs, Speaker = SilentSpeaker {}

// Where an arm's stick ends, as "X Y".
fn stick_tip(tab: BrowserTab, socket: Str) -> Text {
  path = tab.attribute(css("#arm-{socket} .stick"), "d") else panic("the stick has no path")
  path.cut_text("L ").1 else panic("the stick's path has another form")
}

test "the hand that plays a drum is drawn on it, and later goes home" {
  tab = open_tab("/")
  expect tab.count(css(".arm")) == 2 and tab.texts(css("#arm-count")) == ["2"]
  (left_home, right_home) = (stick_tip(tab, "left_shoulder"), stick_tip(tab, "right_shoulder"))
  tab.press("e")
  expect stick_tip(tab, "left_shoulder") == "-275.0 -258.0"
  expect stick_tip(tab, "right_shoulder") == right_home
  tab.press("l")
  expect stick_tip(tab, "right_shoulder") == "392.0 130.0"
  wait(1s)
  expect stick_tip(tab, "left_shoulder") == left_home
}

test "the drummer winces at a click, and gets over it" {
  tab = open_tab("/")
  tab.press("f")
  expect tab.count(css(".mood-calm")) == 1
  tab.press("q")
  expect tab.count(css(".mood-wincing")) == 1
  wait(1s)
  expect tab.count(css(".mood-calm")) == 1
}

test "a drum can be tapped through the stick that's on it" {
  tab = open_tab("/")
  tab.press("f")
  tab.point_at(css("#stage"), -168, 175)
  tab.pointer_down()
  expect heard() == [:hit(:snare), :hit(:snare)]
}

test "a clean hit lights its key, and bursts in the color of the hand that made it" {
  tab = open_tab("/")
  tab.press("k")
  tab.press("q")
  expect tab.texts(css(".struck .letter")) == ["K"]
  expect tab.attribute(css(".burst"), "stroke")
    == tab.attribute(css("#arm-right_shoulder .sleeve"), "stroke")
  wait(1s)
  expect tab.count(css(".struck")) == 0 and tab.count(css(".burst")) == 0
}

test "each click says why it happened" {
  tab = open_tab("/")
  for key in ["q", "d", "s"] { tab.press(key) }
  wait(100ms)
  tab.press("e")
  expect tab.texts(css(".glance")) == ["Too far!", "Hands full!", "Too quick!"]
  wait(1s)
  expect tab.count(css(".glance")) == 0
}

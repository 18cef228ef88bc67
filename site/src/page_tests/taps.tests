import test_tabs { BrowserTab, css, open_blank_tab, wait }
import ../audio/speaker { Speaker }
import ./support/gestures { spot }
import ./support/helpers { SilentSpeaker, filled_steps, heard, score_of }

with test_tabs, Speaker = SilentSpeaker {}

fn open_phone(width: Int = 844, height: Int = 390) -> BrowserTab {
  tab = open_blank_tab()
  tab.add_touch_screen()
  tab.visit("/")
  tab.set_frame_rate(4)
  tab.resize(width, height)
  tab
}

test "the controls work while another finger is on the snare" {
  set_time_limit(120s)
  tab = open_phone()
  for control in ["Record", "Start the song"] { spot(tab, control).tap() }
  wait(3s)
  spot(tab, css("#drum-snare")).land(finger: 2)
  for control in ["Record", "Later"] {
    wait(1s)
    spot(tab, control).tap()
  }

  wait(500ms)
  spot(tab, "Clear").land()
  tab.finger_move(css("#stage"), 172, 175)
  tab.finger_up()
  wait(1624ms)
  expect heard() == [:hit(:snare)]
  wait(1ms)
  expect heard().size == 2
  wait(875ms)
  spot(tab, "Pause").tap()
  expect heard() == [:hit(:snare), :hit(:snare)] and tab.is_visible("Resume")
  expect score_of(tab) == ["Hits 2", "Misses 0"]
  expect not tab.is_checked("Record") and filled_steps(tab) == [10]
}

test "each button does for one of two fingers what it does for a mouse" {
  set_time_limit(240s)
  var screens = List<(Text, List<Int>)>()
  for with_fingers in [false, true] {
    tab = open_phone()
    if with_fingers { spot(tab, css("#head")).land(finger: 2) }
    controls = "Watch a demo, Pause, Resume, Take over, Record, Later, Earlier, Undo, Clear, Band"
    for control in "{controls}, Start over".split_text(", ") {
      if with_fingers { spot(tab, control).tap() } else { tab.click(control) }
      screens.push((tab.screen(), filled_steps(tab)))
      wait(750ms)
      tab.press("f")
    }

    tab.close()
  }

  expect screens[..11] == screens[11..]
}

test "a finger works only a button that was available as it landed" {
  set_time_limit(120s)
  tab = open_phone()
  for key in ["z", "space"] { tab.press(key) }
  wait(3s)
  spot(tab, "Clear").land()
  tab.press("f")
  tab.finger_up()
  expect filled_steps(tab) == [9]
}

test "a finger doesn't work a button that has come under it since it landed" {
  tab = open_phone()
  spot(tab, "Watch a demo").land()
  tab.press("space")
  tab.press("space")
  tab.finger_up()
  expect tab.is_visible("Resume")
}

test "a double tap doesn't work the next control, though another is tapped between its halves" {
  tab = open_phone(390, 664)
  spot(tab, "Watch a demo").tap()
  wait(1s)
  spot(tab, "Pause").tap()
  for control in ["Take over", "Record", "Start over"] { spot(tab, control).tap() }
  expect tab.is_visible("Resume") and tab.is_checked("Record")
  wait(500ms)
  spot(tab, "Start over").tap()
  expect tab.is_visible("Pause")
}

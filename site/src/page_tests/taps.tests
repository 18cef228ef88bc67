import test_tabs { BrowserTab, css, open_blank_tab, wait }
import ../audio/speaker { Speaker }
import ./support/helpers { SilentSpeaker, filled_steps, heard, score_of }

with test_tabs, Speaker = SilentSpeaker {}

fn open_phone(width: Int = 844, height: Int = 390) -> BrowserTab {
  tab = open_blank_tab()
  tab.add_touch_screen()
  tab.visit("/")
  tab.set_frame_rate(4)
  tab.resize(width, height)
  tab
}

fn land_on(tab: BrowserTab, target: Str, finger: Int = 2) {
  box = tab.bounding_box(target)
  tab.finger_down(css("main"), box.x + box.width / 2.0, box.y + box.height / 2.0, finger: finger)
}

fn tap(tab: BrowserTab, target: Str) {
  land_on(tab, target)
  tab.finger_up(finger: 2)
}

test "the controls work while another finger is on the snare" {
  set_time_limit(120s)
  tab = open_phone()
  for control in ["Record", "Start the song"] { tap(tab, control) }
  wait(3s)
  land_on(tab, css("#drum-snare"), finger: 1)
  for control in ["Record", "Later"] {
    wait(1s)
    tap(tab, control)
  }

  wait(500ms)
  land_on(tab, "Clear")
  tab.finger_move(css("#stage"), 172, 175, finger: 2)
  tab.finger_up(finger: 2)
  wait(1624ms)
  expect heard() == [:hit(:snare)]
  wait(1ms)
  expect heard().size == 2
  wait(875ms)
  tap(tab, "Pause")
  expect heard() == [:hit(:snare), :hit(:snare)] and tab.is_visible("Resume")
  expect score_of(tab) == ["Hits 2", "Misses 0"]
  expect not tab.is_checked("Record") and filled_steps(tab) == [10]
}

test "each button does for one of two fingers what it does for a mouse" {
  set_time_limit(240s)
  var screens = List<(Text, List<Int>)>()
  for with_fingers in [false, true] {
    tab = open_phone()
    if with_fingers { land_on(tab, css("#head"), finger: 1) }
    controls = "Watch a demo, Pause, Resume, Take over, Record, Later, Earlier, Undo, Clear, Band"
    for control in "{controls}, Start over".split_text(", ") {
      if with_fingers { tap(tab, control) } else { tab.click(control) }
      screens.push((tab.screen(), filled_steps(tab)))
      wait(750ms)
      tab.press("f")
    }

    tab.close()
  }

  expect screens[..11] == screens[11..]
}

test "a finger works only a button that was available as it landed" {
  set_time_limit(120s)
  tab = open_phone()
  for key in ["z", "space"] { tab.press(key) }
  wait(3s)
  land_on(tab, "Clear")
  tab.press("f")
  tab.finger_up(finger: 2)
  expect filled_steps(tab) == [9]
}

test "a finger doesn't work a button that has come under it since it landed" {
  tab = open_phone()
  land_on(tab, "Watch a demo")
  tab.press("space")
  tab.press("space")
  tab.finger_up(finger: 2)
  expect tab.is_visible("Resume")
}

test "a double tap doesn't work the next control, though another is tapped between its halves" {
  tab = open_phone(390, 664)
  tap(tab, "Watch a demo")
  wait(1s)
  tap(tab, "Pause")
  for control in ["Take over", "Record", "Start over"] { tap(tab, control) }
  expect tab.is_visible("Resume") and tab.is_checked("Record")
  wait(500ms)
  tap(tab, "Start over")
  expect tab.is_visible("Pause")
}

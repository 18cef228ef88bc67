import test_tabs { BrowserTab, css, open_blank_tab, wait }
import ./audio/speaker { Speaker }
import ./helpers { SilentSpeaker, filled_steps, heard }

with test_tabs, Speaker = SilentSpeaker {}

fn open_phone(width: Int = 844, height: Int = 390) -> BrowserTab {
  tab = open_blank_tab()
  tab.add_touch_screen()
  tab.visit("/")
  tab.set_frame_rate(4)
  tab.resize(width, height)
  tab
}

fn land_on(tab: BrowserTab, target: Str, finger: Int = 2) {
  box = tab.bounding_box(target)
  tab.finger_down(css("main"), box.x + box.width / 2.0, box.y + box.height / 2.0, finger: finger)
}

fn tap(tab: BrowserTab, target: Str) {
  land_on(tab, target)
  tab.finger_up(finger: 2)
}

test "the controls work while another finger is on the snare" {
  set_time_limit(120s)
  tab = open_phone()
  for control in ["Record", "Start the song"] { tap(tab, control) }
  wait(3s)
  land_on(tab, css("#drum-snare"), finger: 1)
  for control in ["Record", "Later"] {
    wait(1s)
    tap(tab, control)
  }

  wait(500ms)
  land_on(tab, "Clear")
  tab.finger_move(css("#stage"), 172, 175, finger: 2)
  tab.finger_up(finger: 2)
  wait(1624ms)
  expect heard() == [:hit(:snare)]
  wait(1ms)
  expect heard().size == 2
  wait(875ms)
  tap(tab, "Pause")
  expect heard() == [:hit(:snare), :hit(:snare)] and tab.is_visible("Resume")
  expect tab.texts(css(".score div")) == ["Hits 2", "Misses 0"]
  expect not tab.is_checked("Record") and filled_steps(tab) == [10]
}

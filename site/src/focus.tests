import test_tabs { BrowserTab, css, open_tab, wait }
import ./audio/speaker { Speaker }
import ./helpers { SilentSpeaker, filled_steps, make_one_note_loop }

with test_tabs, Speaker = SilentSpeaker {}

fn slide_off(tab: BrowserTab, control: Str) {
  tab.hover(control)
  tab.pointer_down()
  tab.hover(css(".caption"))
  tab.pointer_up()
}

test "Space pauses the song after the mouse has backed out of a click" {
  set_time_limit(120s)
  tab = open_tab("/")
  tab.resize(1280, 800)
  make_one_note_loop(tab)
  match each("Clear", "Undo", "Later", "Start over", "a right click") {
    "a right click" => tab.right_click("Clear")
    control => slide_off(tab, control)
  }

  wait(1s)
  tab.press("d")
  wait(500ms)
  tab.press("space")
  expect tab.is_visible("Resume") and filled_steps(tab) == [9]
  expect tab.texts(css(".score div")) == ["Hits 2", "Misses 0"]
}

// The second half goes to whatever is in that place by then.
fn press_twice(tab: BrowserTab, control: Str, with_finger: Bool) {
  if not with_finger { return tab.double_click(control) }
  box = tab.bounding_box(control)
  for _ in 0..2 {
    tab.finger_down(css("main"), box.x + box.width / 2.0, box.y + box.height / 2.0)
    tab.finger_up()
    wait(120ms)
  }
}

test "Space pauses after a double click on Watch a demo or Take over" {
  set_time_limit(240s)
  (width, height, doubled) = each(
    (1280, 800, "Watch a demo"),
    (1280, 800, "Take over"),
    (900, 1000, "Take over"),
    (390, 664, "Take over"),
  )
  tab = open_tab("/")
  tab.set_frame_rate(4)
  tab.resize(width, height)
  if doubled == "Watch a demo" { tab.double_click(doubled) } else { tab.click("Watch a demo") }
  wait(25s)
  if doubled == "Take over" { press_twice(tab, doubled, with_finger: width == 390) }
  tab.press("space")
  expect tab.is_visible("Resume") and tab.count(css(".arm")) == 3 and tab.is_checked("Band")
  expect tab.is_visible("Take over") == (doubled == "Watch a demo")
}

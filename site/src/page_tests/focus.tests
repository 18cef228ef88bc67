import random
import test_tabs { BrowserTab, css, open_tab, wait }
import ../audio/speaker { Speaker }
import ./support/gestures { Spot, middle_of, spot }
import ./support/helpers { SilentSpeaker, filled_steps, make_one_note_loop, score_of }

with test_tabs, Speaker = SilentSpeaker {}

test "Space pauses the song after the mouse has backed out of a click" {
  set_time_limit(120s)
  tab = open_tab("/")
  tab.resize(1280, 800)
  make_one_note_loop(tab)
  match each("Clear", "Undo", "Later", "Start over", "a right click") {
    "a right click" => tab.right_click("Clear")
    control => spot(tab, control).slide_off(spot(tab, css(".caption")))
  }

  wait(1s)
  tab.press("d")
  wait(500ms)
  tab.press("space")
  expect tab.is_visible("Resume") and filled_steps(tab) == [9]
  expect score_of(tab) == ["Hits 2", "Misses 0"]
}

test "Space pauses after a double click on Watch a demo or Take over" {
  set_time_limit(240s)
  (width, height, doubled) = each(
    (1280, 800, "Watch a demo"),
    (1280, 800, "Take over"),
    (900, 1000, "Take over"),
    (390, 664, "Take over"),
  )
  tab = open_tab("/")
  tab.set_frame_rate(4)
  tab.resize(width, height)
  if doubled == "Watch a demo" { tab.double_click(doubled) } else { tab.click("Watch a demo") }
  wait(25s)
  if doubled == "Take over" {
    make(if width == 390 { :double_tap } else { :double_click }, spot(tab, doubled))
  }

  tab.press("space")
  expect tab.is_visible("Resume") and tab.count(css(".arm")) == 3 and tab.is_checked("Band")
  expect tab.is_visible("Take over") == (doubled == "Watch a demo")
}

type Gesture = click | double_click | right_click | slide_off | tap | double_tap | finger_slide

fn make(gesture: Gesture, place: Spot) {
  (tab, page) = (place.tab, css("main"))
  corner = Spot { tab, x: 5, y: 5 }
  place.hover()
  match gesture {
    :click => {
      tab.pointer_down()
      tab.pointer_up()
    }
    :double_click => tab.double_click(page)
    :right_click => tab.right_click(page)
    :slide_off => place.slide_off(corner)
    :tap | :double_tap => for _ in 0..(if gesture == :double_tap { 2 } else { 1 }) {
      place.tap()
      wait(120ms)
    }
    :finger_slide => {
      place.land()
      tab.finger_move(page, corner.x, corner.y)
      tab.finger_up()
      wait(120ms)
    }
  }
}

// All that the controls can change, apart from whether the song is paused.
fn work_in(tab: BrowserTab) -> (List<Text>, List<Bool>, Int) {
  (
    tab.texts(css("#arm-count, .score div, #loop-size, .buttons button:not(#play)")),
    [tab.is_checked("Band"), tab.is_checked("Record")],
    tab.count(css(".step:nth-child(odd) div")),
  )
}

// A note and a hit give Undo, Clear, a move and Start over something to change.
fn add_note(tab: BrowserTab) {
  if tab.is_visible("Take over") { tab.click("Take over") }
  if tab.is_visible("Resume") { tab.click("Resume") }
  if not tab.is_checked("Record") { tab.press("z") }
  if tab.has_text(css(".caption h2"), "One, two") { wait(2s) }
  tab.press("f")
}

test "whatever a mouse or a finger has done, Space only pauses or resumes" {
  set_time_limit(240s)
  var dice = random.new(u32(each(0..4)))
  tab = open_tab("/")
  tab.set_frame_rate(1)
  tab.resize(844, 390)
  tab.click("Watch a demo")
  for _ in 0..25 {
    wait(600ms)
    if dice.below(3) > 0 { add_note(tab) }
    for _ in 0..dice.below(4) { tab.press("shift+tab") }
    boxes = tab.bounding_boxes(css(".loop > *, .buttons > *, input, #drum-snare"))
    make(Gesture.all[dice.below(Gesture.all.size)], middle_of(tab, boxes[dice.below(boxes.size)]))
    for _ in 0..2 {
      (work, was_paused) = (work_in(tab), tab.is_visible("Resume"))
      tab.press("space")
      expect tab.is_visible("Resume") != was_paused and work_in(tab) == work
    }
  }
}

fn tab_to(tab: BrowserTab, control: Str) {
  for _ in 0..12 {
    tab.press("tab")
    if tab.is_focused(control) { return }
  }

  panic("Tab never reached {control}")
}

test "a control that was tabbed to keeps Space through a drum's key, until it's been used" {
  set_time_limit(120s)
  tab = open_tab("/")
  make_one_note_loop(tab)
  tab_to(tab, "Undo")
  wait(1s)
  for key in ["d", "space"] { tab.press(key) }
  expect filled_steps(tab).is_empty() and tab.is_visible("Pause")
  screen = tab.screen()
  tab.press("ctrl+space")
  expect tab.screen() == screen
  tab.press("space")
  expect tab.is_visible("Resume") and score_of(tab) == ["Hits 2", "Misses 0"]
}

test "Enter works the same control twice, and Space goes back to the song" {
  set_time_limit(120s)
  tab = open_tab("/")
  make_one_note_loop(tab)
  tab_to(tab, "Band")
  tab.press("space")
  expect not tab.is_checked("Band") and tab.is_visible("Pause")
  tab.press("space")
  expect not tab.is_checked("Band") and tab.is_visible("Resume")
  tab.press("space")
  wait(137s)
  for (control, steps) in [("Later", List.filled(1, 11)), ("Clear", [])] {
    tab_to(tab, control)
    tab.press("enter")
    wait(400ms)
    tab.press("enter")
    expect filled_steps(tab) == steps
    expect tab.is_visible("Play again") and tab.count(css(".arm")) == 8
  }

  tab.press("space")
  expect tab.is_visible("Pause") and tab.count(css(".arm")) == 2
}

const side_controls: List<Str> = [
  "Earlier", "Later", "Undo", "Clear", "Take over", "Start over", "Watch a demo",
]

fn is_available(tab: BrowserTab, control: Str) -> Bool {
  tab.is_visible(control) and tab.is_enabled(control)
}

test "Enter does just what a click on the same control would, whatever keys come between" {
  set_time_limit(240s)
  seed = each(0..6)
  var dice = random.new(u32(seed))
  (keyed, clicked) = (open_tab("/"), open_tab("/"))
  for tab in [keyed, clicked] {
    tab.set_frame_rate(1)
    for key in ["z", "space"] { tab.press(key) }
  }

  wait(3s)
  for tab in [keyed, clicked] { tab.press("f") }
  if seed % 2 == 1 { wait(140s) }
  for _ in 0..12 {
    controls = (side_controls + [css("#play")]).filter(control => is_available(keyed, control))
    control = controls[dice.below(controls.size)]
    tab_to(keyed, control)
    var has_gone = false
    for _ in 0..3 {
      keyed.press("enter")
      if not has_gone and is_available(clicked, control) { clicked.click(control) }
      has_gone = has_gone or not clicked.is_visible(control)
      wait(600ms)
      key = ["f", "j", "k", "space", "z", "left"][dice.below(6)]
      for tab in [keyed, clicked] { tab.press(key) }
      has_gone = has_gone or not clicked.is_visible(control)
      expect keyed.screen() == clicked.screen() and filled_steps(keyed) == filled_steps(clicked)
    }
  }
}

test "Enter works no control that only a mouse has chosen, except to repeat the main button" {
  set_time_limit(120s)
  tab = open_tab("/")
  make_one_note_loop(tab)
  control = each("Later", "Band", "Start over", "Pause")
  tab.click(control)
  wait(1s)
  (screen, steps) = (tab.screen(), filled_steps(tab))
  tab.press("enter")
  expect if control == "Pause" { tab.is_visible("Pause") } else { tab.screen() == screen }
  expect filled_steps(tab) == steps
  tab.right_click("Clear")
  tab.press("enter")
  expect filled_steps(tab) == steps
}

test "Enter works Clear again once there's something to clear" {
  tab = open_tab("/")
  make_one_note_loop(tab)
  tab.press("z")
  tab_to(tab, "Clear")
  for _ in 0..2 {
    tab.press("enter")
    wait(1s)
    expect filled_steps(tab).is_empty()
    tab.press("f")
    expect filled_steps(tab).size == 1 and tab.is_visible("Pause")
  }
}

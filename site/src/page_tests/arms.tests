// Where the arms grow, and what takes them away.
import test_tabs { BrowserTab, css, open_tab, wait }
import ../audio/speaker { Speaker }
import ./support/helpers {
  SilentSpeaker, caption_of, grow_eight_arms, heard, play_slowly, score_of, start_song,
}

with test_tabs, Speaker = SilentSpeaker {}

test "the chorus's misses are studied, and the new arm can play what was missed" {
  tab = start_song()
  expect caption_of(tab)[0] == "One, two, three, four…"
  wait(2100ms)
  expect caption_of(tab)
    == ["Verse 1", "No misses yet. Be greedy: go wider, faster, or several at once."]
  wait(8s)
  play_slowly(tab, "qaqpfjpf")
  expect caption_of(tab)
    == ["Chorus 1", "An arm at the left ribs would have rescued 3 of 5 misses."]
  expect score_of(tab) == ["Hits 3", "Misses 5"]
  wait(4s)
  expect caption_of(tab)[0] == "Studying 5 misses…" and tab.count(css(".arm")) == 2
  wait(2s)
  expect caption_of(tab)
    == ["One more arm, at the left ribs!", "It would have rescued 3 of 5 misses."]
  expect tab.count(css("#arm-left_ribs")) == 1 and tab.texts(css("#arm-count")) == ["3"]
  expect tab.texts(css(".timeline .grown")) == ["3"]
  expect tab.texts(css(".too-far .letter")).join("") == "TYP;"
  tab.press("q")
  expect heard().last() == :hit(:gong)
}

test "the example in README.md works as shown, early or late in the verse" {
  set_time_limit(120s)
  tab = open_tab("/")
  tab.set_frame_rate(4)
  for key in ["d", "f", "j"] {
    tab.press(key)
    wait(1s)
  }

  expect tab.texts(css("#drum-gong.too-far .letter")) == ["Q"]
  tab.press("q")
  expect heard() == [:hit(:kick), :hit(:snare), :hit(:hi_hat), :click(:gong)]
  expect tab.texts(css(".glance")) == ["Too far!"]
  tab.press("space")
  pressed_at = each(2s, 9999ms)
  wait(pressed_at)
  tab.press("q")
  expect caption_of(tab) == ["Verse 1", "An arm at the left ribs would have rescued 1 of 1 miss."]
  wait(18s - pressed_at)
  expect caption_of(tab)[0] == "Studying 1 miss…"
  wait(2s)
  expect caption_of(tab)[0] == "One more arm, at the left ribs!" and tab.count(css(".arm")) == 3
  tab.press("q")
  expect heard()[4..] == [:click(:gong), :hit(:gong)]
}

test "a single miss is forecast, studied and rescued" {
  tab = start_song()
  wait(5s)
  tab.press("q")
  wait(1s)
  expect caption_of(tab)[1] == "An arm at the left ribs would have rescued 1 of 1 miss."
  wait(13s)
  expect caption_of(tab)[0] == "Studying 1 miss…"
  wait(2s)
  expect caption_of(tab)
    == ["One more arm, at the left ribs!", "It would have rescued 1 of 1 miss."]
}

test "the most rescues win, though that arm would have spoiled a hit" {
  tab = start_song()
  wait(5s)
  for key in ["q", "f", "i", "a"] {
    tab.press(key)
    wait(125ms)
  }

  expect heard() == [:click(:gong), :hit(:snare), :hit(:ride), :click(:taiko)]

  // The left back would have rescued one, and spoiled none.
  wait(15s)
  expect caption_of(tab)
    == ["One more arm, at the left ribs!", "It would have rescued 2 of 2 misses."]
}

test "the warm-up's misses are forgotten, and an arm grows even with none" {
  tab = open_tab("/")
  tab.set_frame_rate(4)
  play_slowly(tab, "ppp")
  tab.press("space")
  wait(20_100ms)
  expect score_of(tab) == ["Hits 0", "Misses 0"] and tab.count(css(".arm")) == 3
  expect caption_of(tab)[1].starts_with("There were no misses to rescue")
}

test "starting over takes the new arms away, and Space then pauses" {
  tab = start_song()
  play_slowly(tab, "qf")
  wait(21s)
  tab.click("Pause")
  tab.click("Start over")
  expect tab.count(css(".arm")) == 2 and score_of(tab) == ["Hits 0", "Misses 0"]
  wait(3s)
  expect caption_of(tab)[0] == "Verse 1"
  tab.press("space")
  expect caption_of(tab)[0] == "Paused"
}

test "switching the band off and on keeps the arms, the score and the song's place" {
  tab = start_song()
  wait(5s)
  tab.press("q")
  wait(19s)
  tab.press("f")
  wait(1s)
  tab.click("Band")
  tab.click("Band")
  expect tab.count(css(".arm")) == 3 and score_of(tab) == ["Hits 1", "Misses 1"]
  wait(14_999ms)
  expect tab.count(css(".arm")) == 3
  wait(1ms)
  expect tab.count(css(".arm")) == 4
}

fn progress_of(tab: BrowserTab) -> List<Text> {
  tab.texts(css("#arm-count, .score div, .timeline .grown, .credits li"))
}

test "only starting afresh takes an arm away, however many have grown" {
  set_time_limit(120s)
  take_over_at = each(3, 8)
  tab = open_tab("/")
  tab.set_frame_rate(4)
  tab.click("Watch a demo")
  wait(1s)
  for arms in 2..=8 {
    expect tab.count(css(".arm")) == arms
    progress = progress_of(tab)
    var controls = "Band, Band, Pause, Band, Band, Resume, Space, Space, Leave the tab, Resume"
    if arms == take_over_at { controls += ", Take over" }
    for control in controls.split_text(", ") {
      match control {
        "Space" => tab.press("space")
        "Leave the tab" => {
          tab.hide()
          tab.show()
        }
        else => tab.click(control)
      }

      expect progress_of(tab) == progress
    }

    wait(20s)
  }

  encore = progress_of(tab)
  for _ in 0..2 { tab.click("Band") }
  expect tab.is_visible("Play again") and progress_of(tab) == encore
}

test "a stroke that's under way outlasts any button" {
  set_time_limit(120s)
  tab = open_tab("/")
  tab.set_frame_rate(4)
  buttons =
    each("Start the song, Pause, Resume, Band, Start over, Play again", "Watch a demo, Take over")
  for button in buttons.split_text(", ") {
    if button == "Play again" { wait(141s) }

    // Up to four hands can reach the kick, and this keeps them all busy.
    for _ in 0..4 { tab.press("d") }
    wait(40ms)
    tab.click(button)
    wait(49ms)
    tab.press("d")
    expect heard()[heard().size - 5] == :hit(:kick) and heard().last() == :click(:kick)
    wait(1ms)
  }
}

test "an arm that starting over took away needs a full 20 seconds to grow back" {
  tab = start_song()
  wait(39_990ms)
  tab.click("Start over")
  wait(19_999ms)
  expect tab.count(css(".arm")) == 2
  wait(1ms)
  expect tab.count(css(".arm")) == 3
}

test "the song ends with eight arms, which can still be played" {
  tab = start_song()
  wait(139s)
  expect caption_of(tab) == ["Big finish!", "All eight arms are flying. Hit everything!"]
  wait(1m)
  expect caption_of(tab)[0] == "Encore! Keep drumming" and tab.count(css(".arm")) == 8
  expect caption_of(tab)[1].starts_with("The band played that one alone")
  play_slowly(tab, "qt;")
  expect heard() == [:hit(:gong), :hit(:splash), :hit(:timbale)]
  tab.click("Play again")
  expect tab.count(css(".arm")) == 2
}

test "eight arms are told which drums they can't reach" {
  set_time_limit(120s)
  (keys, ending) = each(
    ("sdfghjkl", "Out of reach: Splash."),
    ("hitpuofk", "Out of reach: Taiko."),
    ("", "Hit everything!"),
  )
  tab = grow_eight_arms(keys)
  if keys == "sdfghjkl" {
    arms = ["left_ribs", "right_ribs", "right_back", "left_waist", "right_waist", "right_hip"]
    expect arms.all(socket => tab.count(css("#arm-{socket}")) == 1)
  }

  expect caption_of(tab) == ["Verse 7", "All eight arms are flying. {ending}"]
}

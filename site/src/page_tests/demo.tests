// Watching a demo, and taking it over.
import test_tabs { css, open_tab, wait }
import ../audio/speaker { Speaker }
import ./support/helpers { SilentSpeaker, caption_of, heard, score_of }

with test_tabs, Speaker = SilentSpeaker {}

test "the demo drums and misses as a person would, until they take over its arms" {
  tab = open_tab("/")
  tab.set_frame_rate(4)
  tab.click("Watch a demo")
  wait(2510ms)
  expect heard() == [:hit(:kick), :hit(:hi_hat), :hit(:hi_hat), :hit(:snare), :hit(:hi_hat)]

  // Someone who joins in shares the demo's hands, and both are busy just now.
  tab.press("g")
  expect heard().last() == :click(:high_tom)
  wait(18s)
  expect caption_of(tab)
    == ["One more arm, at the left ribs!", "It would have rescued 13 of 13 misses."]

  tab.click("Take over")
  sounds = heard().size
  wait(5s)
  expect heard().size == sounds and tab.count(css(".arm")) == 3 and tab.is_visible("Pause")
}

test "leaving the tab pauses a demo, and it stays paused as it's taken over" {
  set_time_limit(120s)
  tab = open_tab("/")
  tab.set_frame_rate(4)
  tab.click("Watch a demo")
  wait(25_060ms)
  (score, sounds) = (score_of(tab), heard().size)
  tab.hide()
  wait(1m)
  tab.show()
  expect caption_of(tab) == ["Paused", "The band will wait. What you play now still counts."]
  expect tab.count(css(".arm")) == 3 and score_of(tab) == score and tab.is_disabled("Record")
  tab.click("Take over")
  expect caption_of(tab)[0] == "Paused" and tab.is_enabled("Record")
  tab.press("space")
  wait(5s)
  expect caption_of(tab)[0] == "Chorus 2" and tab.count(css(".arm")) == 3 and heard().size == sounds
}

test "starting over ends the demo" {
  tab = open_tab("/")
  tab.click("Watch a demo")
  tab.click("Start over")
  wait(3s)
  expect heard().is_empty()
}

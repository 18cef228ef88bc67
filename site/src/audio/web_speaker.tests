// These use the real speaker, where the page's other tests listen through a fake one.
import test_tabs { css, open_tab, wait }

test "each voice is made by its own recipe" {
  for drum in Drum.all { expect samples_for(:drum(drum)) == voices.hit(drum) }
  for part in Instrument.all { expect samples_for(:band(part)) == voices.note(part) }
  expect samples_for(:click) == voices.click()
}

test "the browser accepts every drum, the click and the band" with test_tabs {
  set_time_limit(120s)
  tab = open_tab("/")
  tab.set_frame_rate(4)
  tab.press("space")
  for drum in Drum.all {
    tab.press(drum.cap.lower_ascii())
    wait(400ms)
  }

  expect tab.texts(css(".score div")) == ["Hits 14", "Misses 6"]
}

test "the page survives being used at random" with test_tabs {
  set_time_limit(120s)
  tab = open_tab("/")
  tab.set_frame_rate(4)
  tab.run_random_steps(40)
}

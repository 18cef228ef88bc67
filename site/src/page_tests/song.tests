// Starting and pausing the song, its timeline and its encore.
import test_tabs { css, open_tab, wait }
import ../audio/speaker { Speaker }
import ./support/helpers { SilentSpeaker, caption_of, heard, play_slowly, score_of, start_song }

with test_tabs, Speaker = SilentSpeaker {}

test "Space starts the song after a drum has been clicked, and holding it doesn't pause" {
  tab = open_tab("/")
  tab.click(css("#drum-snare"))
  tab.key_down("space")
  tab.key_repeat("space")
  tab.key_up("space")
  expect tab.is_visible("Pause") and heard() == [:hit(:snare)]
}

test "Space pauses the song, and resumes it where it was" {
  tab = start_song()
  wait(5010ms)
  tab.press("space")
  wait(1m)
  expect caption_of(tab)[0] == "Paused"
  expect tab.attribute(css(".pass:first-child div"), "style") == "width: 25%;"
  play_slowly(tab, "q")
  expect score_of(tab) == ["Hits 0", "Misses 1"]
  tab.press("space")
  wait(4900ms)
  expect caption_of(tab)[0] == "Verse 1"
  wait(200ms)
  expect caption_of(tab)[0] == "Chorus 1"
}

test "leaving the tab pauses the song" {
  tab = start_song()
  tab.hide()
  wait(1m)
  tab.show()
  expect tab.is_visible("Resume") and tab.count(css(".arm")) == 2
}

test "the timeline fills one pass after another" {
  tab = start_song()
  wait(30_010ms)
  widths =
    [1, 2, 3].map(pass => tab.attribute(css(".pass:nth-of-type({pass}) div"), "style") else "")
  expect widths == ["width: 100%;", "width: 50%;", "width: 0%;"]
}

test "the encore sums up the song, and what's played after it doesn't count" {
  tab = start_song()
  play_slowly(tab, "aa;f")
  wait(20s)
  play_slowly(tab, "aaay")
  wait(2m)
  play_slowly(tab, "ff")
  expect caption_of(tab)[1] == "4 of 8 landed cleanly. Two arms alone would have landed 1."
  credits = tab.texts(css(".credits li"))
  expect credits[..2] == ["3 left ribs 2 of 3 rescued", "4 right back 1 of 1 rescued"]
  expect credits.size == 6 and credits[2..].all(credit => credit.ends_with("no misses"))
}

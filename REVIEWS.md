# Reviews

## 2027-01-08, at 6ae7b38

### Bug: after a double click, Space throws the arms away

- **Input:** on a fresh page at 1280 by 800, double-click Watch a demo, with 120 ms between the clicks. The demo plays as usual. At 25 s, with three arms, 132 hits and 12 misses, press Space.
- **Right:** the demo pauses and keeps its arms, as it does after a single click. README.md says that Space "starts and pauses the song", and that only starting afresh takes arms away. The main button still says "Pause", with "Space" beside it.
- **Seen:** the song starts over, with two arms and both counts at zero, and the demo has gone.
- A double click on Take over does the same in an upright window (900 by 1000), as does a double tap at 390 by 664. The next Space drops the arms that were just taken over. At 1280 by 800, that Space switches the band off, and doesn't pause.

### For the owner to decide

Times are from the start of the song, and loops were recorded with Record switched on before it.

1. **One move can make a clean loop miss, and so change where the arm grows.** Press K and H together at 3 s and at 3.125 s, then Z, and Left at 6.95 s. Both steps play together at 7 s, two of the four notes click, and the arm grows at the right ribs. With no move, or with Left at 8 s, there are no misses and it grows at the left ribs. One Right crowds a step too, if there are notes on the last two steps. This follows from README.md's rule for a note that's moved to a step that has gone by, though it said that crowding took several moves. Should sliding the loop be able to cost misses?
2. **A move isn't always heard at once,** as the ticket asks. Press D at 2 s and Left at 7 s. The picture shows the kick on the last step, which is lit at 9.875 s, but nothing sounds from 6 s until 13.875 s. Press D at 5.875 s and Right at 7 s instead, and it sounds at both 9.875 and 10 s. README.md chose this so that each note plays once each time round. Which rule should give way?
3. **Enter twice on Later can drop all eight arms.** In the encore, Tab to Later and press Enter twice, to move by two steps. The loop moves once, and the second Enter works Play again, since the focus has gone there for the sake of Space.
4. **A tap on the loop's panel is lost while another finger is on a drum.** At 844 by 390, with a finger on the snare, a tap on Later or Record did nothing. That's usual for a browser's buttons, but here the other hand is drumming.
5. **A slow device turns hits into misses,** as README.md warns. A loop with D and G on alternate steps, and K on every step, had no misses in 256 notes. With the processor slowed four times it had 8, and the next arm goes by those.
6. **Presses can count without being heard** if the audio is slow to wake, as README.md also warns. With it held asleep, D, F and J, 200 ms apart, were three hits, but the first two sounds were canceled.
7. **Very short windows lose something.** The loop's panel begins to cover the counts at about 260 px high, and hides them at 568 by 232. At 320 by 454, the title, the counts and "Turn sideways" lie over drums. Neither came with Earlier and Later.

### What else was tried

All of it was on the built page in Chromium. Other browsers, real devices and real assistive tools weren't tried.

- There were 24 random visits on a simulated clock, with about 32,000 moves among presses, layers, pauses, restarts, demos, Take over and the song's end. Each of some 770 times round played every note once. The picture, the counts and the number of arms always agreed with a separate tally, and nothing panicked.
- Double clicks on Earlier, Later, Record, Undo, Band, Pause and Start over all left Space working.
- Fingers of three widths landed on 1,310 points of seven drums, in three windows. Only one point strayed, on the kick's edge beside the floor tom.
- In 22 windows, the loop's panel covered no drum, and left the kit nine tenths of the size that it had before there was a loop.
- site/slow/full_loop.mjs passed. A note was 25 ms late at worst, and a key took 14.

# Reviews

The bugs below have been mended, and so have Enter twice, the lost taps on the loop's panel and "Turn sideways". The other points stay as they are, and README.md gives them.

## 2027-01-08, at 75a7fa1

This looked where the review below didn't.

### Bug 1: when the page is busy, one tap makes two presses

- **Input:** on a touch screen at 844 by 390, tap Start the song. At 3 s, keep the page busy for 250 ms. As that begins, tap the kick, and 125 ms later the open hat, each for 50 ms. Send the touches on time, without waiting for the page to answer each one.
- **Right:** two sounds, 2 hits and no misses, and the arm grows at the left ribs. That's what happens when the page isn't busy, and a mouse makes two sounds even when it is. SPEC.md says that "each press makes exactly one immediate sound", and README.md that a finger "is one press, made as it lands". It allows a stall to squeeze presses together, but not to add one.
- **Seen:** three sounds: the kick, the open hat, and then a click on the open hat. There are 2 hits and 1 miss, and the arm grows at the right ribs, to rescue a press that nobody made.
- **A slow device is enough,** with no forced stall. Each run here was 100 taps, on the kick and the hi-hat by turns:

| Processor | Time between taps | Loop | Presses that the taps made |
|-|-|-|-|
| full speed | 80 or 125 ms | 256 notes | 100 |
| slowed four times | 125 ms | empty, 96 or 256 notes | 100 |
| slowed four times | 80 ms | empty | 116 and 124, in two runs |
| slowed six times | 125 ms | 96 notes | 108 and 137 |
| slowed six times | 125 ms | 256 notes | 125 and 142 |

### Bug 2: back out of a click on Clear, and the next Space empties the loop

- **Input:** at 1280 by 800, record a note and let the song play. Press the mouse on Clear, slide off it, and let go. Nothing is cleared, as is right. Drum on the keys for two seconds, and press Space.
- **Right:** the song pauses and the loop is kept. README.md says that Space "starts and pauses the song", and the main button still says "Pause", with "Space" beside it.
- **Seen:** the song plays on, and the loop is empty, for good. The only warning is a ring round Clear. A right click on Clear does the same.
- After sliding off Undo, Space removes the latest layer. After sliding off Start over at 45 s, it drops two grown arms and the counts. It's usual for a browser to give Space to such a button, but here the player has just declined to lose that work. This is like the bug below, but needs no double click.

### For the owner to decide

1. **In forced colors, as in Windows' high contrast, the loop's picture is blank.** With 7 notes there are no bars and no lit step, so a move shows nothing. The song's progress bars go too. The kit and the buttons are fine.
2. **Larger text hides the counts on a phone on its side.** With the browser's font size at 20 px, the loop's panel covers most of them at 750 by 342, and runs into them at 640 by 360 and 915 by 356. At 24 px, the caption runs into the timeline even at 1366 by 650.
3. **The same presses can score differently on a fast, idle machine.** Two runs of the demo had 117 and 133 misses in 1,760 presses, and the last arm rescued "11 of 16" in one and "26 of 32" in the other. The same arms grew. README.md warns of timing only for a slow device.
4. **Two gaps that README.md names are real.** D twice, 200 ms apart, in a stall of 250 ms, was a hit and a miss. An imitated assistive tool's click on the kick, 200 ms after a finger slid off the snare and lifted, made no sound.

### What else was tried

All of it was on the built page in Chromium. Other browsers, real devices and real assistive tools weren't tried, and the slow devices were Chromium's own slowing.

- Leaving the page and coming Back gave the paused song with its loop, or a wholly fresh page if the browser had dropped it. A clock that jumped by 26, 25 and 400 days broke nothing.
- With 20,000 presses in one pause, a press stayed at about 1 ms, the counts added up, and an arm grew.
- Ten fingers at once made ten sounds, and a roll of twelve taps just after Start the song made twelve. Broad fingers on the drums nearest the panel, at 568 by 320, never worked a button.
- A drum's key played at each stop of Tab, and Space still paused with F and Z pressed while it was down. Keys in the page's first three seconds started their sounds within 14 ms, even with the processor slowed four times.
- In 42 windows at the usual font size, in the count-in, a late chorus and the encore, the panel and the footer fitted, and the panel covered no drum. In nine, the box of the title or the counts overlapped a drum's. That was slight in the one that I looked at, 800 by 600.

## 2027-01-08, at 6ae7b38

### Bug: after a double click, Space throws the arms away

- **Input:** on a fresh page at 1280 by 800, double-click Watch a demo, with 120 ms between the clicks. The demo plays as usual. At 25 s, with three arms, 132 hits and 12 misses, press Space.
- **Right:** the demo pauses and keeps its arms, as it does after a single click. README.md says that Space "starts and pauses the song", and that only starting afresh takes arms away. The main button still says "Pause", with "Space" beside it.
- **Seen:** the song starts over, with two arms and both counts at zero, and the demo has gone.
- A double click on Take over does the same in an upright window (900 by 1000), as does a double tap at 390 by 664. The next Space drops the arms that were just taken over. At 1280 by 800, that Space switches the band off, and doesn't pause.

### For the owner to decide

Times are from the start of the song, and loops were recorded with Record switched on before it.

1. **One move can make a clean loop miss, and so change where the arm grows.** Press K and H together at 3 s and at 3.125 s, then Z, and Left at 6.95 s. Both steps play together at 7 s, two of the four notes click, and the arm grows at the right ribs. With no move, or with Left at 8 s, there are no misses and it grows at the left ribs. One Right crowds a step too, if there are notes on the last two steps. This follows from README.md's rule for a note that's moved to a step that has gone by, though it said that crowding took several moves. Should sliding the loop be able to cost misses?
2. **A move isn't always heard at once,** as the ticket asks. Press D at 2 s and Left at 7 s. The picture shows the kick on the last step, which is lit at 9.875 s, but nothing sounds from 6 s until 13.875 s. Press D at 5.875 s and Right at 7 s instead, and it sounds at both 9.875 and 10 s. README.md chose this so that each note plays once each time round. Which rule should give way?
3. **Enter twice on Later can drop all eight arms.** In the encore, Tab to Later and press Enter twice, to move by two steps. The loop moves once, and the second Enter works Play again, since the focus has gone there for the sake of Space.
4. **A tap on the loop's panel is lost while another finger is on a drum.** At 844 by 390, with a finger on the snare, a tap on Later or Record did nothing. That's usual for a browser's buttons, but here the other hand is drumming.
5. **A slow device turns hits into misses,** as README.md warns. A loop with D and G on alternate steps, and K on every step, had no misses in 256 notes. With the processor slowed four times it had 8, and the next arm goes by those.
6. **Presses can count without being heard** if the audio is slow to wake, as README.md also warns. With it held asleep, D, F and J, 200 ms apart, were three hits, but the first two sounds were canceled.
7. **Very short windows lose something.** The loop's panel begins to cover the counts at about 260 px high, and hides them at 568 by 232. At 320 by 454, the title, the counts and "Turn sideways" lie over drums. Neither came with Earlier and Later.

### What else was tried

All of it was on the built page in Chromium. Other browsers, real devices and real assistive tools weren't tried.

- There were 24 random visits on a simulated clock, with about 32,000 moves among presses, layers, pauses, restarts, demos, Take over and the song's end. Each of some 770 times round played every note once. The picture, the counts and the number of arms always agreed with a separate tally, and nothing panicked.
- Double clicks on Earlier, Later, Record, Undo, Band, Pause and Start over all left Space working.
- Fingers of three widths landed on 1,310 points of seven drums, in three windows. Only one point strayed, on the kick's edge beside the floor tom.
- In 22 windows, the loop's panel covered no drum, and left the kit nine tenths of the size that it had before there was a loop.
- site/slow/full_loop.mjs passed. A note was 25 ms late at worst, and a key took 14.

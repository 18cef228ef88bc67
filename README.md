# One More Arm

Finger-drum on a kit of twenty drums and cymbals, played by a cartoon drummer who has to reach every hit. A press that no hand can make comes out as a glancing click. After each chorus the page studies your misses and grows an arm where it would have helped most, until there are eight. Every sound is synthesized in the page.

It's written in Stet, whose pages are experimental. It has only been tried in Chromium.

## Playing

- **Q to P** play what hangs overhead, and **A to ;** what stands on the floor. A mouse, fingers or an assistive tool work too. For a beat, try D, F and J. Keys go by position, and are labeled as on a QWERTY keyboard.
- **Any visible part of a drum** plays it, and so do its key and its name. So does a margin around it, where no other drum is drawn.
- **Space** starts and pauses the song, which has seven choruses and lasts 2:20. The **Band** switch silences the backing, and leaving the tab pauses it.
- **Tab** reaches the other controls. Space works one only if you've tabbed to it, and haven't since used it, a key of the loop's, a mouse or a finger. Otherwise Space does what the main button says.
- **Enter** works the button that you've tabbed to, as often as you press it, and does nothing while that's unavailable or once it has gone. After a mouse or a finger has chosen a control, Enter does nothing, except that it repeats a click on the main button.
- **A finger works a control** if it lands on it while it's available and lifts on it, whatever other fingers are doing. For half a second after a tap, a finger doesn't work another control that has taken that one's place. No finger scrolls or zooms the page, since the browser would then keep the other fingers from it.
- **Z** records a loop that you can play over, and **Backspace** undoes its latest layer. The **Left** and **Right** arrows slide it earlier and later. Pile on until the drummer needs every arm.
- **Miss on purpose.** Dim drums are out of reach so far. Buds swell on the sockets that would have helped, so your misses decide the drummer's shape.
- **Watch a demo** plays for you, by the same rules. **Take over** keeps the arms that it's grown.
- **Only starting afresh takes arms away.** A reload, Start over, Play again and Watch a demo drop them without asking. An arm that grows back is a new hand.

On a touch screen, **tap once to wake the kit.** A finger that lands while the browser has the sound asleep isn't a press: it makes no sound, takes no hand and counts for nothing. A pen counts as a finger. The page says "Tap to wake the kit" whenever the sound is asleep and the main pointer is a finger, and elsewhere once such a finger has landed. Keys, a mouse and the buttons work from the start, and so do fingers in a browser with no sound at all.

To run it, with Node 22.15 or later:

    stet run --watch    # serves it on port 8080
    stet test --scripts # needs Chromium, and listens to the built page too
    stet prove
    stet build && SITE=site/tmp/site site/slow/full_loop.mjs # times a whole song with a full loop

## The loop

The loop is two bars of sixteenths: 32 steps, 4 seconds. It starts with each verse and goes round four times, to the end of the chorus. It rests in every other bar, in the warm-up and the encore, and while paused.

- **Record (Z)** is off at first. While it's on and the song is playing, each of your presses is also written as a note on the nearest sixteenth, whether it hit or clicked. Nothing is written if that sixteenth is outside a verse or chorus, already has that drum, or already has eight notes.
- **Each note is played as a press,** beginning the next time round, so an early press is never echoed. It needs a free hand, may click, counts, and is studied for the next arm. A step's notes go in the order they were written.
- **Undo (Backspace)** removes the latest layer that has any notes. A layer is all that's written between switching Record on and off, even across a pause or Start over. **Clear** empties the loop for good. Neither changes Record, or takes back anything that's been played.
- **Earlier (Left)** and **Later (Right)** move every note, in every layer, by one step, and wrap round at the ends. They act at once, whether the song is playing, paused or stopped, and make no sound. A move leaves Record and its layer as they are, and Undo doesn't take it back. Both are unavailable whenever Undo is.
- **A move never doubles a note or drops one.** Each note is still played exactly once each time round, beginning the time round after it was written. That wins over hearing the move at once, even though it can cost misses. So in two cases the picture shows a note's new step at once, but you hear it there only from the next time round:
  - A note that has already sounded this time round isn't played again, even if it's moved to a step that's still to come. So after Earlier takes a note from the first step to the last, that step is silent once.
  - A note that's still to come, and is moved to a step that has gone by, is played once more where it was last due. So after Later takes a note from the last step to the first, it's heard on both, once. Even one such move can crowd that step, with more than eight notes or one drum twice. Any that then click count as misses, and are studied for the next arm.
  - A note that a demo passed over in silence hasn't sounded, so after Take over it's heard at once if it's moved ahead.
- **The loop is kept** until a reload. Record goes off by itself only when the song ends or a demo starts.
- **In a demo,** even a paused one, the loop is silent and its controls are unavailable. They come back with Take over, Start over or the end of the song.
- **The picture** has a bar for each step, as tall as the step is full, and lights the one that's playing. While Record is on, its panel and the stage's edge are red.
- Resuming goes back to the start of the sixteenth that was paused in, as it does for the band, but doesn't play its notes again. After a stall of a sixteenth or more, the song goes on from where it was, so a press that was held up goes on the step that was held up.
- On a device that's too slow for both, the picture drops frames so that the loop keeps time.

## How the drummer decides

- A hand is *free* 90 ms after its last stroke. It can *reach* a drum that's inside its arm's circle, if it has had time to travel there from its last drum. The circle is centered out on the arm's own side, and not on its socket.
- Of the free hands that can reach, the least awkward one plays. Awkwardness adds up the distance, the strain of recent strokes and the arms that it would cross. So crossed elbows are avoided, but are never a reason to refuse a hit.
- A click takes up no hand. Holding down a key, the mouse or a finger is one press, made as it lands, however late the page handles it. So is an assistive tool's click, which has no pointer going down before it.
- A press happens when the page handles it, even after a stall. So a stall can squeeze two presses together, and make the second a miss.
- A socket *would have rescued* a miss if that press comes out clean when the whole round is played again with an arm there. That includes freeing another hand for it.
- The most rescues win. A hit that the replay spoils counts only in a tie.
- The misses alone place the arms, even if that leaves a drum out of reach. Once there are eight, the caption names any such drums, in the order of their keys.
- A round is everything since the last arm grew, or the song began: the verse, the chorus, the bar of study and any pause. The warm-up and the encore don't count.
- A tie, as when nothing was missed, goes to the socket that would have left the fewest misses, then to the one that brings the most drums into reach, and then to the part of the kit that's shortest of hands.

## The rules that it keeps

Each proof holds for any presses at any times. Those about the page rely on Stet's experimental model of pages, and none rules out a panic.

### The loop holds only what you recorded, and plays each note once each time round

- **Proved of recording:** only a key, a pointer or an assistive tool's click can write a note, and never the loop or the demo. A press sounds first, and is then written as the same drum on the nearest sixteenth, or on the next one after a stall. It's written exactly when Record is on, the song is playing, and that sixteenth is in a verse or chorus, has room and hasn't got that drum.
- **Proved of playing:** a note is due on exactly one step of each time round, beginning the time round after it was written. That's the step that the loop has it on, except in the two cases under "A move never doubles a note or drops one". Outside a demo, each step of the song presses the notes that are due on it, in the order they were written, and nothing else.
- **Proved of keeping:** Undo removes just the latest layer that has notes, and Clear removes all. Neither changes Record, the hands or the counts. Starting the song keeps the notes. In a demo, none of the loop's controls does anything.
- **Proved of a move:** every note goes one step round, and keeps its drum, its layer and its place in the order. So Earlier and then Later puts it back. The move itself sounds no drum, and leaves the arms, the counts, the song's position, Record and the layer as they were. It can still cause misses later in that time round, by crowding a step.
- **Proved of hearing a move:** if a note and its new step are both still to come, it's heard there in this time round. From the next time round, every note is. No note is dropped. Nor is one played twice in a time round, provided that the page knows when the loop began to play in this song.
- **Only tested:** that it does know that, after a start or Take over. So are the time at which each step is due, that a pause replays no step, and that Record goes off as the song ends. So is the wiring: that each control and key does its own job, and that none puts in a fresh or an old loop. The page is compared with a plain loop over random sessions of presses, layers, moves, pauses and restarts.
- **Measured:** over two whole songs with all 256 notes, on a desktop processor, a note was 1 ms late at the median and 23 ms at worst, and a key took about 2 ms to start its sound, or 19 at worst. With the processor slowed four times, ten seconds of it gave 5 and 54 ms for a note, and about 15 and 37 for a key. Over one song with all 256 notes and 611 moves, the loop made just as many presses as with none, and a move took about 2 ms, or 22 at worst.
- **Limit:** a note is judged when the page plays it, like any press. So a step that's late leaves the hands less time for the next, and on a slow device that can make a click.

### Each press makes exactly one immediate sound

The loop's notes are presses, so this rule and the next three cover them too.

- **Proved:** a press asks the speaker for exactly one sound, and nothing else asks it for a drum. The song's steps make no presses, except the loop's and the demo's. The sound is the drum if a free hand can reach, and otherwise the click. Whenever the speaker picks a voice for that sound, it picks the matching one. When the mouse's main button or a finger is found to land on a drum, it makes one press, unless it's a finger and the speaker says that the sound is asleep. Then it makes none.
- **Only tested:** which drum a pointer lands on, whether the sound is asleep, that a key or an assistive tool makes one press, that a pointer's own click makes no second one, even in a stall or on a slow device, that no other control makes any, and everything after the voice is picked. A recording of Web Audio's output shows that each of the twenty drums and the click is heard once, begins within 1 ms and speaks within 5. Other tests show that the samples are ready in advance, and that a first key, click or tap wakes the browser's audio.
- **Not kept** if the browser is slow to wake the audio for a key, a mouse or an assistive tool. Only the last 80 ms of those presses are heard when it wakes, so that one hand's drums don't all sound at once, and that's only tested.
- **Limits:** a press in the page's first moments may wait for its samples to be made. And where the page can't tell an assistive tool's click from a pointer's own, it takes it as the pointer's, so it plays no drum. One that's taken for a finger's works no control either. That may happen for half a second after a pointer lifts with no click that says whose it is. It always happens to a click that calls itself a finger's, once a finger has been on the page.
- **Not checked:** the delay that the browser and the device add, whether it sounds good, and real assistive tools. The tests imitate their events.

### No hand hits two drums at once

- **Proved:** any two hits by one hand are at least 90 ms apart, whatever presses, new arms and restarts come between them. A press's time is read from the clock during that press, in whole milliseconds, so this is about when hits are judged and not when they're heard. An arm that grows back after starting over took it away is a new hand, and it takes a whole pass of the song to grow. The page makes a fresh show in just one function, and only the song's clock moves it on.
- **Only tested:** that a pass lasts 20 seconds, and that no button calls that function or puts back an old copy of the show.

### A glancing click happens only when no free hand can reach

- **Proved:** a press is clean exactly when some hand has the drum in its circle, has had 90 ms since its last stroke, and has had time to travel there in a straight line. So after 700 ms of rest, a hand can make any drum in its circle. A click takes up no hand.
- **Only tested:** which of several able hands plays, with its measures of strain and crossing, and the reason that's shown for a click.

### The new arm takes the socket that would have rescued the most misses

- **Proved:** no open socket would have rescued more of the round's misses, and none that rescues as many would have left fewer. A round keeps every press until an arm grows or the song starts, and the next begins with none. There are two arms at first, and one more after each pass of verse and chorus, until there are eight. No two share a socket. The counts of hits and misses are right, and so is what's recorded of each arm's rescues.
- **Only tested:** how a tie on both counts is broken, and what two arms alone would have landed. A replay chooses among able hands as the drummer does, so that part of it is only tested too. All three are compared with a slow, plain drummer over whole random songs.

### Only starting afresh takes an arm away

- **Proved:** the song is started only by the functions for Start over, Watch a demo and the main button, and the main button's never starts it during the song. The functions for Band, Take over, Record, Undo, Clear, Earlier and Later leave the show exactly as it was.
- **Only tested:** that each control calls the right function, and that none puts in a fresh or an old show by itself. The tests use Band, Pause, Resume and leaving the tab with each number of arms, and Take over with three and with eight.
- **Only tested too:** which control a finger, Space or Enter works, so that arms and notes go only to one that you chose. Random sessions try Space after clicks, slides and taps all over the page, Enter against a click on the same button, and up to four fingers at once through stalls.
- **Limit:** Pause turns into Play again as the song ends. A key, a click or a lift that comes just too late to pause starts the song afresh.

### The rest

The song's timing, the band, the demo and everything that's shown are only tested. That includes the sticks landing on their drums, the counts as they're printed, the words that ask for a tap, the captions, the loop's picture and the fit on a phone. In 19 windows, the loop's panel covers no drum and leaves the kit at least nine tenths of its earlier size. "Turn sideways for bigger drums." is shown only where there's room under the drums, which is tested in 133 upright windows. The list of drums that are out of reach is tested for all 210 sets of eight arms.

## Other limits

- **In forced colors,** as in Windows' high contrast, the loop's picture and the song's progress bars are blank.
- **With larger text** set in the browser, the loop's panel can cover the counts on a phone on its side, and the caption can run into the timeline.
- **In very short windows,** the loop's panel covers the counts below about 260 px high. At 320 by 454, the title and the counts lie over drums.
- **The counts vary between runs,** even on a fast, idle machine, since each press is judged when the page handles it. Two runs of the demo had 117 and 133 misses.

## The code

It's all in site/src, apart from the scripts in site/test, which listen to the built page and send it a real browser's events. Plain `stet test` leaves those out, and only they would notice a late sound. site/slow has the one that takes a whole song on the real clock.

| | |
|-|-|
| rules/ | The kit, the arms, the study of the misses, the song and the loop, with their claims. Start at drummer.stet and round.stet. visit.stet has the claim that spans new arms and restarts, and model.tests has the plain drummer. |
| audio/ | The synthesizer, each drum's recipe, the band's tune and the speaker. |
| picture/ | The drawings, in SVG, and where an arm's joints are. |
| session.stet | The page's state, its clock, and what a press does. |
| pointers.stet | Which landings and clicks are presses, and when the page asks for a tap. |
| fingers.stet, taps.stet | Which clicks are a finger's own, and when a finger works a control. |
| focus.stet | Whether Space and Enter go to the control that has the focus. |
| app.stet, stage.stet, controls.stet, loop_panel.stet | The views that put those together. loop_model.tests has the plain loop. |

It uses Stet's look and icons. It leaves out widgets/shortcuts, since a drum goes by where its key is and not by its letter, and widgets/toasts and widgets/dialog, which would cover drums that are being played. It leaves out extra/undo too, since a layer's number on each note is all that Undo needs, and there's no redo. It has no tables, menus or tooltips.

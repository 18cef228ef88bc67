# One More Arm

One More Arm is a web page for drumming with your fingers. You tap keys for twenty drums and cymbals, and a cartoon drummer has to reach every hit. A press that no hand can make comes out as a glancing click. After each chorus the page studies your misses and grows an arm where it would have helped most, until there are eight. The page synthesizes all of its own sound.

## How to run it

You need Stet, and Node 22.15 or later. Run this command in the project's folder, and then open http://127.0.0.1:8080.

    stet run --watch

Stet's pages are experimental, and this one has only been tried in Chromium.

## From the first key to a third arm

1. Press **D**, **F** and **J**, about a second apart. You hear the kick, the snare and the hi-hat.
2. Press **Q**. The gong is dim because neither arm can reach it, so you hear a click and see "Too far!"
3. Press **Space** to start the song. When the caption says "Verse 1", press **Q** once more. The caption adds "An arm at the left ribs would have rescued 1 of 1 miss."
4. Wait. After the chorus the caption says "Studying 1 miss…". Twenty seconds into the song it says "One more arm, at the left ribs!", and the drummer has three.
5. Press **Q**. This time the gong rings.

## What's proved, and what's only tested

Each proof holds for any presses at any times, including the loop's. Those about the page rely on Stet's experimental model of pages, and none rules out a panic. [The rules](#the-rules) below define the words that are used here.

**Each press makes exactly one immediate sound.**
- It's proved that a press asks the speaker for just one sound, and that nothing else asks it for a drum. The voice that the speaker picks matches that sound. A mouse's main button or a finger that's found to land on a drum makes one press, unless it's a finger and the speaker says that the sound is asleep. The song makes no presses but the loop's and the demo's.
- It's only tested which drum a pointer lands on, whether the sound is asleep, that a key or an assistive tool makes one press, and that a pointer's own click or another control makes none. So is everything after the voice is picked. In a recording, each drum and the click is heard once, begins within 1 ms and speaks within 5.

**No hand hits two drums at once.**
- It's proved that any two hits by one hand are at least 90 ms apart, whatever presses, new arms and restarts come between. That goes by the clock as each is pressed, in whole milliseconds, and not by when they're heard. An arm that grows back after starting afresh is a new hand, and takes a whole pass to grow.
- It's only tested that a pass lasts 20 seconds.

**A glancing click happens only when no free hand can reach.**
- It's proved that a press sounds as its drum exactly when some free hand can reach it, and that a click takes up no hand. So after 700 ms of rest, a hand can make any drum in its circle.
- It's only tested which of several able hands plays, and which reason is shown for a click.

**The new arm takes the socket that would have rescued the most misses.**
- It's proved that no open socket would have rescued more of the round's misses, and that none that rescues as many would have left fewer. A round forgets no press. There are two arms at first, and one more after each pass until there are eight, and no two share a socket. The counts of hits, misses and each arm's rescues are right.
- It's only tested how any further tie is broken, what two arms alone would have landed, and which hand a replay chooses. These are compared with a slow, plain drummer over random songs.

**Only starting afresh takes an arm away.**
- It's proved that only the functions for Start over, Watch a demo and the main button start the song, and that the last never does so during the song. Those for the other controls leave the arms, the counts and the song's position as they were. Only the song's clock moves the show on, and just one function makes a fresh one.
- It's only tested that each control and key calls the right function, and that none puts in a fresh or an old show or loop. So is which control a finger, Space or Enter works.

**The loop holds only what you recorded, and plays each note once each time round.**
- It's proved that only your own presses are written, that each sounds first, and that they're written exactly as the rule for Record says. Undo, Clear, Earlier and Later change the notes as their rules say, starting the song keeps them, and in a demo the loop's controls do nothing.
- It's proved that however a note has been moved, it's due on exactly one step of each time round after the one it was written in. That's the step that the loop has it on, unless a move is holding it back. Outside a demo, each step presses just the notes that are due, in order. A move drops no note, and it doubles none if the page knows when the loop began to play in this song.
- It's only tested that the page does know that, when each step is due, that a pause replays no step, and that Record goes off as the song ends. The page is compared with a plain loop over random sessions.

**Everything else is only tested.** That includes the song's timing, the band, the demo, waking the sound, and all that's shown, such as the printed counts and the fit in each window.

**Some things aren't checked at all:** the delay that the browser and the device add, whether it sounds good, and real assistive tools, whose events the tests imitate.

## The rules

### Presses

- **Q to P** play what hangs overhead, and **A to ;** what stands on the floor. Keys go by position, and are labeled as on a QWERTY keyboard.
- A mouse's main button, a finger or an assistive tool plays a drum from any visible part of it, its key or its name. So does a margin around it, where no other drum is drawn. A pen counts as a finger.
- Holding down a key, the mouse or a finger is one press, made as it lands, however late the page handles it. So is an assistive tool's click, which has no pointer going down before it.
- A finger that lands while the browser has the sound asleep isn't a press, and the tap only wakes the sound. The page says "Tap to wake the kit" whenever the sound is asleep and the main pointer is a finger, and elsewhere once such a finger has landed. Keys, a mouse and the buttons work from the start, and so do fingers in a browser with no sound at all.

### Hands

- A hand is *free* 90 ms after its last stroke. It can *reach* a drum that's inside its arm's circle, if it has had time to travel there in a straight line from its last drum. The circle is centered out on the arm's own side, and not on its socket.
- Of the free hands that can reach, the least awkward one plays. Awkwardness adds up the distance, the strain of recent strokes and the arms that it would cross. So crossed elbows are avoided, but are never a reason to refuse a hit.

### The song and its arms

- The song lasts 2:20. It has seven *passes*, each with a bar to get ready, a verse, a chorus and a closing bar. The **Band** switch silences the backing, and leaving the tab pauses the song.
- Resuming goes back to the start of the sixteenth that was paused in, but doesn't play its notes again. After a stall of a sixteenth or more, the song goes on from where it was.
- A *round* is everything since the last arm grew or the song began, including the bar of study and any pause. The warm-up and the encore don't count.
- A socket *would have rescued* a miss if that press comes out clean when the whole round is played again with an arm there. That includes freeing another hand for it. Buds swell on the sockets that would have helped.
- The most rescues win, even if the replay spoils a hit. A tie, as when nothing was missed, goes to the socket that would have left the fewest misses, then to the one that brings the most drums into reach, and then to the part of the kit that's shortest of hands.
- Drums that are out of reach are dim. The misses alone place the arms, so even eight may leave some out, and the caption then names those in the order of their keys.
- **Watch a demo** plays for you by the same rules, and **Take over** keeps the arms that it's grown.
- A reload, Start over, Play again and Watch a demo all *start afresh*, and drop the grown arms without asking.

### The loop

The loop is two bars of sixteenths, which is 32 steps or 4 seconds. It starts with each verse and goes round four times, to the end of the chorus. It rests at all other times, and while the song is paused. It's kept until a reload.

- **Record (Z)** is off at first, and goes off by itself only when the song ends or a demo starts. While it's on and the song is playing, each of your presses is written as a note on the nearest sixteenth, whether it hit or clicked. A press that a stall held up goes on the step that was held up. Nothing is written if that sixteenth is outside a verse or chorus, already has that drum, or already has eight notes.
- Each note is played as a press, beginning the next time round, so an early press is never echoed. It needs a free hand, may click, counts, and is studied for the next arm. A step's notes go in the order they were written.
- **Undo (Backspace)** removes the latest layer that has any notes. A layer is all that's written between switching Record on and off, even across a pause or Start over. **Clear** empties the loop for good. Neither changes Record, or takes back anything that's been played.
- **Earlier (Left)** and **Later (Right)** move every note by one step, and wrap round at the ends. A note keeps its drum, its layer and its place in the order. They act at once and make no sound, whether the song is playing, paused or stopped. A move leaves Record and its layer as they are, and Undo doesn't take it back. Like Undo and Clear, both are unavailable while the loop is empty.
- A move is heard at once, unless that would double a note or drop one. So in two cases it *holds a note back*: the picture shows the new step, but you hear it there only from the next time round.
  - A note that has already sounded this time round isn't played again. So after Earlier takes a note from the first step to the last, that step is silent once. A note that a demo passed over hasn't sounded, so after Take over it's heard if it's moved ahead.
  - A note that's still to come, and is moved to a step that has gone by, is played once more where it was last due. So after Later takes a note from the last step to the first, it's heard on both, once. Even one such move can crowd that step with more than eight notes or one drum twice, and any that then click are misses like any other.
- In a demo, even a paused one, the loop is silent and its controls are unavailable. They come back with Take over, Start over or the end of the song.
- The loop's picture has a bar for each step, as tall as the step is full, and lights the one that's playing. While Record is on, the loop's panel and the stage's edge are red.
- On a device that's too slow for both, the stage drops frames so that the loop keeps time.

### The controls

- **Space** does what the main button says, which is to start, pause or resume the song. It works another control only if you've reached that with **Tab**, and haven't since used it, a key of the loop's, a mouse or a finger.
- **Enter** works the button that you've tabbed to, as often as you press it. It does nothing while that's unavailable or once it has gone, but Clear and Undo get the focus back when there's a note again. After a mouse or a finger has chosen a control, Enter does nothing, except that it repeats a click on the main button.
- **A finger** works a control if it lands on it while it's available and lifts on it, whatever other fingers are doing. For half a second after a tap, a finger doesn't work another control that has taken that one's place.
- No finger scrolls or zooms the page, since the browser would then keep the other fingers from it.
- The loop's panel covers no drum, and leaves the kit at least nine tenths of the size that it would have without it. An upright phone says "Turn sideways for bigger drums." only where there's room under the drums.

## Limits

- **A press or a note is judged when the page handles it.** So a stall or a slow device can squeeze two together and make the second a miss, and the counts vary between runs even on a fast, idle machine.
- **Sounds can be late.** With all 256 notes in the loop, on a desktop processor, a note was 23 ms late at worst, and a key took 19 ms to start its sound. With the processor slowed four times, those were 54 and 37 ms, and a busy machine can be later still. A press in the page's first moments may also wait for its samples to be made.
- **Presses can count without being heard** if the browser is slow to wake the sound for a key, a mouse or an assistive tool. Only the last 80 ms of them are heard when it wakes, so that one hand's drums don't all sound at once.
- **An assistive tool's click can be taken for a pointer's own.** It then plays no drum, and if it's taken for a finger's it works no control either. That may happen for half a second after a pointer lifts with no click that says whose it is. It always happens to a click that calls itself a finger's, once a finger has been on the page.
- **Pause turns into Play again as the song ends,** so a key, a click or a lift that comes just too late to pause starts afresh.
- **In forced colors,** as in Windows' high contrast, the loop's picture and the song's progress bars are blank.
- **With larger text** set in the browser, the loop's panel can cover the counts on a phone on its side, and the caption can run into the timeline.
- **In very short windows,** the loop's panel covers the counts below about 260 px high. At 320 by 454, the title and the counts lie over drums.

## The code

These commands check it. The scripts need Chromium, and only they would notice a late sound.

    stet prove
    stet test --scripts
    stet build && SITE=site/tmp/site site/slow/full_loop.mjs  # times a whole song with a full loop

| In site/ | What's there |
|-|-|
| src/rules/ | The kit, the hands, the study of the misses, the song and the loop, as plain functions with their claims. Start at drummer.stet and round.stet. The plain drummer is in model.tests. |
| src/session/ | The page's state. playback.stet has where the show has got to, conductor.stet moves it on, and presses.stet has what a press does. |
| src/input/ | pointers.stet says whose a click is, drums.stet presses drums, and focus.stet says where Space and Enter go. Make any new control from the `Button` or the `Switch` in buttons.stet. |
| src/audio/, src/picture/ | The synthesizer and the band's tune, and the drawings in SVG. |
| src/*.stet | The views, the captions and the demo. app.stet has the keys, and the claims about which code may do what. |
| layouts.css | The three layouts, and which one a window gets. |
| src/page_tests/ | The page's tests, by subject. The plain loop is in loop_model.tests. |
| test/, slow/ | The scripts, which listen to the built page and send it a real browser's events. |

| The rule | Where its main claims are |
|-|-|
| One sound for each press | `press` and `make_sound`, in presses.stet |
| No two drums at once | `no_hand_hits_two_drums_at_once`, in visit.stet |
| A click only when no hand can reach | `Drummer.outcome`, in drummer.stet |
| The best socket | `Show.advance`, in show.stet |
| Only starting afresh takes an arm | The `never uses` claims in app.stet, and `play_or_pause` in conductor.stet |
| Only what you recorded | `press_and_record` in presses.stet, and `Looper.write` in looper.stet |
| Each note once each time round | `a_note_is_due_once_each_lap` and `Looper.move`, in looper.stet |

The page uses Stet's look and icons. It leaves out widgets/shortcuts, since a drum goes by where its key is and not by its letter, and widgets/toasts and widgets/dialog, which would cover drums that are being played. It leaves out extra/undo too, since a layer's number on each note is all that Undo needs. It has no tables, menus or tooltips.

# One More Arm

Finger-drum on a kit of twenty drums and cymbals, played by a cartoon drummer who has to reach every hit. A press that no hand can make comes out as a glancing click. After each chorus the page studies your misses and grows an arm where it would have helped most, until there are eight. Every sound is synthesized in the page.

It's written in Stet, whose pages are experimental. It has only been tried in Chromium.

## Playing

- **Q to P** play what hangs overhead, and **A to ;** what stands on the floor. A mouse or fingers work too. For a beat, try D, F and J. Keys go by position, and are labeled as on a QWERTY keyboard.
- **Space** starts and pauses the song, which has seven choruses and lasts 2:20. The **Band** switch silences the backing, and leaving the tab pauses it.
- **Miss on purpose.** Dim drums are out of reach so far. Buds swell on the sockets that would have helped, so your misses decide the drummer's shape.
- **Watch a demo** plays for you, by the same rules. **Take over** keeps the arms that it's grown.

To run it, with Node 22.15 or later:

    stet run --watch    # serves it on port 8080
    stet test
    stet prove

## How the drummer decides

- A hand is *free* 90 ms after its last stroke. It can *reach* a drum that's inside its arm's circle, if it has had time to travel there from its last drum.
- Of the free hands that can reach, the least awkward one plays. Awkwardness adds up the distance, the strain of recent strokes and the arms that it would cross. So crossed elbows are avoided, but are never a reason to refuse a hit.
- A click takes up no hand. Holding a key down is one press.
- A socket *would have rescued* a miss if that press comes out clean when the whole round is played again with an arm there. That includes freeing another hand for it. A hit that the replay loses isn't taken off.
- A round is everything since the last arm grew, or the song began: the verse, the chorus, the bar of study and any pause. The warm-up and the encore don't count.
- A tie, as when nothing was missed, goes to the socket that brings the most drums into reach, and then to the part of the kit that's shortest of hands.

## The rules that it keeps

These are proved, for any presses at any times:

- **Each press asks the speaker for exactly one sound,** and nothing else sounds a drum. It's the drum if a free hand can reach, and otherwise the click.
- **No hand hits two drums at once.** Any two hits by one hand in a round are at least 90 ms apart. A hand still remembers its last stroke after an arm grows or the song starts over.
- **A glancing click happens when no free hand can reach, and only then.** A hand never hits a drum that's outside its circle or that it had no time to get to, and after 700 ms of rest it can make any drum in its circle.
- **The new arm takes an open socket that would have rescued the most misses.**
- There are two arms to begin with, and one more after each pass of verse and chorus, until there are eight. No two share a socket.

These are only tested:

- That a key, a click or a finger makes one press, and that its sound is asked for before any time has passed.
- The measures of distance, strain and crossing, and how a tie between sockets is broken.
- Everything that's shown: the sticks landing on their drums, the counts, the captions and the fit on a phone.
- The song's timing, the band and the demo.
- The samples, which speak within 5 ms and fade right out, and that Chromium accepts them. No test hears what comes out of Web Audio. The browser and the device add a delay of their own, and a touch screen may hold the very first sound until the finger lifts.

## The code

It's all in site/src.

| | |
|-|-|
| rules/ | The kit, the arms, the study of the misses and the song, with their claims. Start at drummer.stet and round.stet. |
| audio/ | The synthesizer, each drum's recipe, the band's tune and the speaker. |
| picture/ | The drawings, in SVG, and where an arm's joints are. |
| session.stet | The page's state, its clock, and what a press does. |
| app.stet, stage.stet, controls.stet | The views that put those together. |

It uses Stet's look and icons. It leaves out widgets/shortcuts, since a drum goes by where its key is and not by its letter, and widgets/toasts and widgets/dialog, which would cover drums that are being played. It has no tables, menus or tooltips.

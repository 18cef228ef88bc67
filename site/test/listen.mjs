#!/usr/bin/env node
// Listens to the built page. The claims, and the page's other tests, stop at the Speaker port.
import assert from "node:assert/strict"
import { test } from "node:test"
import { keys as allKeys } from "./support/kit.mjs"
import { cycles, frames, likeness, peak, record } from "./support/tape.mjs"

const leftKeys = "qwertasdfg"
const tooFarForTwoArms = "qtypa;"

// The gong and its echo have died away after this many milliseconds.
const ringOut = 5000

// The click is over in 35 ms, and leaves only its echo. Even the hi-hat rings for longer.
const isClick = clip => peak(clip.both.slice(frames(40))) < 0.04 * peak(clip.both)

function assertOneSoundAtOnce(clip) {
  assert.equal(clip.sounds, 1, `${clip.keys} should start one sound`)
  assert(peak(clip.both.slice(0, frames(1))) > 0.01, `${clip.keys} should begin within 1 ms`)
  assert(peak(clip.both.slice(0, frames(5))) > 0.15, `${clip.keys} should speak within 5 ms`)
  const isOnLeft = peak(clip.left) > peak(clip.right)
  assert.equal(isOnLeft, leftKeys.includes(clip.keys), `${clip.keys} should sound on its own side`)
}

async function playEachKey({ play, wait }) {
  for (const key of allKeys) {
    await play(key)
    await wait(ringOut)
  }
}

test("each key makes one sound at once, the click where two arms can't reach", async () => {
  const clips = await record(101, playEachKey)
  clips.forEach(assertOneSoundAtOnce)
  const clicks = clips.filter(isClick)
  assert.equal(clicks.map(clip => clip.keys).join(""), tooFarForTwoArms)
  for (const click of clicks) assert(likeness(click.both, clicks[0].both) > 0.99)
})

test("once arms have grown, each of the twenty drums has a voice of its own", async () => {
  const clips = await record(262, async player => {
    // A drum that has been missed mustn't keep the click as its sound.
    await playEachKey(player)
    await player.page.evaluate(`document.querySelector("footer [role=switch]").click()`)
    await player.page.press(" ")
    await player.wait(61_000)
    await playEachKey(player)
  })

  const hits = clips.slice(allKeys.length)
  for (const hit of hits) {
    assertOneSoundAtOnce(hit)
    assert(!isClick(hit), `${hit.keys} should ring`)
    const alike = hits.filter(other => likeness(hit.both, other.both) > 0.5)
    assert.deepEqual(alike.map(clip => clip.keys), [hit.keys])
  }

  // The kick, the toms, the conga, the cowbell and the hi-hat go up in pitch.
  const rising = hits.filter(hit => "dsglrj".includes(hit.keys))
  rising.sort((a, b) => cycles(a.both) - cycles(b.both))
  assert.equal(rising.map(hit => hit.keys).join(""), "dsglrj")
})

test("keys at one instant are all heard, as two drums and a click", async () => {
  const [kick, hiHat, click, chord] = await record(16, async ({ play, wait }) => {
    for (const keys of ["d", "j", "t", "djf"]) {
      await play(keys, 30)
      await wait(3000)
    }
  })

  assert.equal(chord.sounds, 3)
  const parts = [kick, hiHat, click]
  for (const part of parts) {
    const [first, second] = parts.filter(other => other !== part)
    const rest = chord.both.map((sample, at) => sample - first.both[at] - second.both[at])
    assert(likeness(rest, part.both) > 0.95, `the chord should have the sound of ${part.keys}`)
  }
})

// Each run is a gap in milliseconds, and the keys that are pressed that far apart. Two spaces start
// and pause the band.
const runs = [
  [90, ["d", "s"]],
  [90, ["dj", "dj", "sk"]],
  [300, [..."werewsdsfd"]],
  [5000, ["q", "e", "djt"]],
  [500, ["  ", "  ", "l"]],
]

test("an output that wakes plays the latest keys, and nothing that came before them", async () => {
  const clips = await record(61, async ({ play, setAsleep, wait }) => {
    for (const [gap, chords] of runs) {
      await setAsleep(true)
      for (const keys of chords) {
        await play(keys)
        await wait(gap)
      }

      await setAsleep(false)
      await wait(ringOut)
      await play(chords.at(-1))
      await wait(ringOut)
    }
  })

  for (const [, chords] of runs) {
    const [woken, alone] = clips.splice(0, chords.length + 1).slice(-2)
    const extra = woken.both.map((sample, at) => sample - alone.both[at])
    assert(peak(alone.both) > 0.15 && peak(extra) < 0.001, `only the last of ${chords} should sound`)
  }
})

test("a sound that waited for the output isn't cut off once it has begun", async () => {
  const [, , tail] = await record(2, async ({ play, setAsleep, wait }) => {
    for (const key of "eq") {
      await setAsleep(true)
      await play(key)
      await setAsleep(false)
      await wait(200)
    }

    await play("")
  })

  const [, , usual] = await record(2, async ({ play, wait }) => {
    for (const keys of ["e", "q", ""]) {
      await play(keys)
      await wait(200)
    }
  })

  assert(likeness(tail.both, usual.both) > 0.99)
})

test("the page is silent until a key is pressed, and again once its sound has ended", async () => {
  const [before, , after] = await record(8, async ({ play, wait }) => {
    for (const keys of ["", "f", ""]) {
      await play(keys, 2000)
      await wait(2000)
    }
  })

  for (const quiet of [before, after]) assert(quiet.sounds === 0 && peak(quiet.both) < 0.0001)
})

test("no press has to wait for its sound to be synthesized", () =>
  record(3, async ({ page, play, wait }) => {
    await wait(500)
    const prepared = await page.evaluate("tape.buffersMade()")
    assert(prepared > allKeys.length)
    for (const key of " " + allKeys) {
      await play(key)
      await wait(100)
    }

    assert.equal(await page.evaluate("tape.buffersMade()"), prepared)
  }))

test("a full loop starts eight sounds on each step, and a key between them is heard at once", () =>
  record(11, async ({ page, wait }) => {
    const sounds = () => page.evaluate("tape.mark().sounds")
    await page.evaluate(`document.querySelector("footer [role=switch]").click()`)
    for (const key of "z ") await page.press(key)
    await wait(2000)
    for (let step = 0; step < 32; step++) {
      for (const key of allKeys.slice(step % 13).slice(0, 8)) await page.press(key)
      await wait(step < 31 ? 125 : 124)
    }

    for (let step = 0; step < 32; step++) {
      const earlier = await sounds()
      await wait(1)
      assert.equal(await sounds(), earlier + 8)
      await wait(50)
      await page.press("f")
      assert.equal(await sounds(), earlier + 9)
      await wait(74)
      assert.equal(await sounds(), earlier + 9)
    }
  }))

// Records the count-in, on a page that's busy for `stallMs` from just before the second step.
async function countIn(stallMs) {
  const [bar] = await record(6, async ({ play, stall, wait }) => {
    await wait(1000)
    await play(" ", 3000)
    await wait(120)
    await stall(stallMs)
    await wait(3000)
  })

  return (from, to) => bar.both.slice(frames(from), frames(to))
}

function assertBeats(between, beats) {
  for (const beat of beats) {
    const isNewNote = peak(between(beat, beat + 10)) > 4 * peak(between(beat - 20, beat - 10))
    assert(isNewNote, `a note is due at ${beat} ms`)
  }
}

test("the band counts in on the beat, with a B and then an E", async () => {
  const between = await countIn(0)
  assert(peak(between(0, 10)) > 0.05)
  assertBeats(between, [500, 1000, 1500])
  assert(Math.abs(cycles(between(5, 105)) - 98.8) < 1)
  assert(Math.abs(cycles(between(505, 605)) - 65.9) < 1)
})

test("a step that's a little late doesn't move the beat", async () => {
  assertBeats(await countIn(100), [500, 1000, 1500])
})

test("after a long stall, the song goes on from where it was", async () => {
  assertBeats(await countIn(1205), [1700, 2200, 2700])
})

// Each has when a stall ends, whether the late step is played before the key is heard, and when the
// note should come round. The stall begins at 2990 ms, and the last one sets the song back.
for (const [until, isStepFirst, due] of [
  [3060, true, 7000], [3070, true, 7125], [3070, false, 7125], [3500, false, 7500],
]) {
  test(`a press at ${until} ms, ${isStepFirst ? "after" : "before"} a late step, is back at ${due}`, () =>
    record(9, async ({ page, stall, wait }) => {
      const sounds = () => page.evaluate("tape.mark().sounds")
      await page.evaluate(`document.querySelector("footer [role=switch]").click()`)
      for (const key of "z ") await page.press(key)
      await wait(2990)
      await stall(until - 2990)
      if (isStepFirst) await wait(0)
      await page.press("f")
      const earlier = await sounds()
      await wait(due - 1 - until)
      assert.equal(await sounds(), earlier)
      await wait(1)
      assert.equal(await sounds(), earlier + 1)
    }))
}

// The kit's keys, and ways to play the built page and tell which drums have sounded.
import assert from "node:assert/strict"
import { describe, test } from "node:test"
import { withPage } from "./chromium.mjs"
import { dice } from "./dice.mjs"

export const keys = "qwertyuiopasdfghjkl;"

// This runs in the page. Each drum is panned to a place of its own, whether it's hit or missed.
function watchPresses() {
  window.pans = []
  window.AudioContext = class extends AudioContext {
    state = "running"
  }
  window.StereoPannerNode = class extends StereoPannerNode {
    constructor(context, options) {
      super(context, options)
      pans.push(options.pan)
    }
  }
}

// This runs in the page too. Some browsers call every click a mouse's, even a finger's.
function hidePointerOfClicks() {
  const hide = click => Object.defineProperty(click, "pointerType", { value: "mouse" })
  addEventListener("click", hide, { capture: true })
}

// Runs `steps`, whose `pressed()` gives the keys of the drums that have sounded since it last did.
export function withKit(steps, options) {
  return withPage(`(${watchPresses})()`, async page => {
    for (const key of keys) await page.press(key)
    const pans = await page.evaluate("pans.splice(0)")
    assert.equal(new Set(pans).size, keys.length)
    await steps(page, async () => {
      const latest = await page.evaluate("pans.splice(0)")
      return latest.map(pan => keys[pans.indexOf(pan)]).join("")
    })
  }, options)
}

// The same, on a phone that's on its side.
export function withPhone(steps) {
  return withKit(async (page, pressed) => {
    await page.resize(844, 390, 1)
    await steps(page, pressed)
  }, { hasTouchScreen: true })
}

// Runs `steps` on a phone twice, side by side: as Chromium is, and as a browser that doesn't say
// whose a click is. Its third argument is dice that start from `seed` both times.
export function testRandomFingers(title, seed, steps) {
  describe("random fingers", { concurrency: true }, () => {
    for (const saysPointer of [true, false]) {
      const browser = saysPointer ? "says" : "doesn't say"

      test(`${title}, in a browser that ${browser} whose click it is`, () =>
        withPhone(async (page, pressed) => {
          if (!saysPointer) await page.evaluate(`(${hidePointerOfClicks})()`)
          await steps(page, pressed, dice(seed))
        }))
    }
  })
}

// A drum that's been hit wobbles, which can take its edge from under the next tap.
export function keepDrumsStill(page) {
  const features = [{ name: "prefers-reduced-motion", value: "reduce" }]
  return page.send("Emulation.setEmulatedMedia", { features })
}

// Leaves the song paused, so that the loop makes no sound.
export async function recordOneNote(page) {
  for (const key of "z ") await page.press(key)
  await page.until(`document.querySelector(".step.playing")`)
  for (const key of "f ") await page.press(key)
}

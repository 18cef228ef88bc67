#!/usr/bin/env node
// Plays a whole song with the loop full, on the real clock and the real audio. It needs a machine
// that's otherwise idle, and the built site in SITE. SLOWDOWN=4 stands in for a phone.
import assert from "node:assert/strict"
import { test } from "node:test"
import { setTimeout as sleep } from "node:timers/promises"
import { withPage } from "../test/support/chromium.mjs"
import { keys } from "../test/support/kit.mjs"

// This runs in the page. It notes when each drum is sounded, and by a key or by the loop.
function watchSounds() {
  window.looped = []
  window.keyDelays = []
  let realKey
  addEventListener("keydown", event => event.isTrusted && (realKey = event), { capture: true })
  window.StereoPannerNode = class extends StereoPannerNode {
    constructor(context, options) {
      super(context, options)
      if (window.event?.type !== "keydown") looped.push(performance.now())
      else if (realKey?.eventPhase) keyDelays.push(performance.now() - realKey.timeStamp)
    }
  }
}

// This runs in the page too. As each step lights up it presses eight keys, until the loop is full.
function fillLoop(keys) {
  const steps = [...document.querySelectorAll(".step")]
  const watcher = new MutationObserver(() => {
    const slot = steps.findIndex(step => step.classList.contains("playing"))
    if (slot < 0 || steps[slot].firstElementChild) return
    for (let note = 0; note < 8; note++) {
      const key = keys[(slot * 3 + note * 7) % keys.length]
      const code = key === ";" ? "Semicolon" : `Key${key.toUpperCase()}`
      document.body.dispatchEvent(new KeyboardEvent("keydown", { code, key, bubbles: true }))
    }
  })
  for (const step of steps) watcher.observe(step, { attributes: true })
}

function summarize(name, times) {
  const sorted = times.toSorted((a, b) => a - b)
  const [median, most, worst] = [0.5, 0.99, 1].map(at => sorted[Math.floor(at * (times.length - 1))])
  console.log(`${name}: median ${median.toFixed(1)}, 99% ${most.toFixed(1)}, worst ${worst.toFixed(1)} ms`)
  return most
}

test("with the loop full, the song keeps time and a key sounds at once", () =>
  withPage(`(${watchSounds})()`, async page => {
    await page.resize(844, 390, 1)
    await sleep(2000)
    await page.send("Emulation.setCPUThrottlingRate", { rate: Number(process.env.SLOWDOWN ?? 1) })
    await page.evaluate(`(${fillLoop})("${keys}")`)
    for (const key of "z ") await page.press(key)
    await page.until(`document.querySelector("#loop-size").innerText === "Loop: 256 notes"`)

    let presses = 0
    for (const end = Date.now() + 135_000; Date.now() < end; await sleep(170)) {
      await page.press(keys[presses++ % keys.length])
    }

    await page.until(`document.querySelector(".credits")`)
    const [looped, keyDelays] = await page.evaluate("[looped, keyDelays]")
    assert.equal(looped.length, 27 * 256)
    assert.equal(keyDelays.length, presses)

    // The first time round was the recording, and the loop rests for 32 steps in every 160.
    const lateness = looped.map((time, note) => {
      const played = 32 + Math.floor(note / 8)
      return time - (Math.floor(played / 128) * 160 + (played % 128)) * 125
    })
    const earliest = Math.min(...lateness)
    assert(summarize("A note's lateness", lateness.map(time => time - earliest)) < 35)
    assert(summarize("From a key to its sound", keyDelays) < 35)
  }))

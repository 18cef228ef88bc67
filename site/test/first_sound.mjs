#!/usr/bin/env node
// A browser keeps a page silent until it's been touched, and then the page has to ask for sound.
// A recording can't show that, so this has Chromium's real AudioContext and its real clock.
import assert from "node:assert/strict"
import { test } from "node:test"
import { withPage } from "./support/chromium.mjs"

// This runs in the page. Chromium wakes a context by itself when a sound starts, which a page can't
// count on in every browser. It doesn't after a call of `suspend`, so here the page has to ask.
function watchSounds() {
  const { start } = AudioBufferSourceNode.prototype
  window.sounds = { started: 0, finished: 0 }
  window.AudioContext = class extends AudioContext {
    constructor(options) {
      super(options)
      this.suspend()
      window.latencyHint = options?.latencyHint ?? "interactive"
    }
  }
  AudioBufferSourceNode.prototype.start = function (...times) {
    sounds.started += 1
    this.addEventListener("ended", () => (sounds.finished += 1))
    start.apply(this, times)
  }
}

async function snare(page) {
  const box = await page.evaluate(
    `document.querySelector("#drum-snare").getBoundingClientRect().toJSON()`,
  )
  return { x: box.x + box.width / 2, y: box.y + box.height / 2 }
}

const firstPresses = {
  key: page => page.press("f"),
  async click(page) {
    const click = { ...(await snare(page)), button: "left", clickCount: 1 }
    await page.send("Input.dispatchMouseEvent", { type: "mousePressed", ...click })
    await page.send("Input.dispatchMouseEvent", { type: "mouseReleased", ...click })
  },
  async tap(page) {
    const finger = await snare(page)
    await page.send("Input.dispatchTouchEvent", { type: "touchStart", touchPoints: [finger] })
    await page.send("Input.dispatchTouchEvent", { type: "touchEnd", touchPoints: [] })
  },
}

for (const [name, press] of Object.entries(firstPresses)) {
  test(`the very first ${name} is played, on an output with the shortest delay`, () =>
    withPage(`(${watchSounds})()`, async page => {
      await press(page)
      await page.until("sounds.finished > 0")
      assert.deepEqual(await page.evaluate("sounds"), { started: 1, finished: 1 })
      assert.equal(await page.evaluate("latencyHint"), "interactive")
    }))
}

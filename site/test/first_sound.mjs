#!/usr/bin/env node
// A browser keeps a page silent until it's been touched, and then the page has to ask for sound.
// A recording can't show that, so this has Chromium's real AudioContext and its real clock.
import assert from "node:assert/strict"
import { test } from "node:test"
import { setTimeout as sleep } from "node:timers/promises"
import { withPage } from "./support/chromium.mjs"

// This runs in the page. Chromium wakes a context by itself when a sound starts, which a page can't
// count on in every browser. It doesn't after a call of `suspend`, so here the page has to ask.
function watchSounds() {
  const { start } = AudioBufferSourceNode.prototype
  window.sounds = { started: 0, finished: 0, stopped: 0 }
  window.AudioContext = class extends AudioContext {
    constructor(options) {
      super(options)
      this.suspend()
      window.latencyHint = options?.latencyHint ?? "interactive"
    }
  }
  AudioBufferSourceNode.prototype.start = function (...times) {
    sounds.started += 1
    const halfway = this.context.currentTime + this.buffer.duration / 2
    this.addEventListener("ended", () => {
      sounds[this.context.currentTime > halfway ? "finished" : "stopped"] += 1
    })
    start.apply(this, times)
  }
}

async function middleOf(page, drum) {
  const box = await page.evaluate(
    `document.querySelector("#drum-${drum}").getBoundingClientRect().toJSON()`,
  )
  return { x: box.x + box.width / 2, y: box.y + box.height / 2 }
}

const firstPresses = {
  key: page => page.press("f"),
  async click(page) {
    const click = { ...(await middleOf(page, "snare")), button: "left", clickCount: 1 }
    await page.send("Input.dispatchMouseEvent", { type: "mousePressed", ...click })
    await page.send("Input.dispatchMouseEvent", { type: "mouseReleased", ...click })
  },
  async tap(page) {
    const finger = await middleOf(page, "snare")
    await page.send("Input.dispatchTouchEvent", { type: "touchStart", touchPoints: [finger] })
    await page.send("Input.dispatchTouchEvent", { type: "touchEnd", touchPoints: [] })
  },
}

for (const [name, press] of Object.entries(firstPresses)) {
  test(`the very first ${name} is played, on an output with the shortest delay`, () =>
    withPage(`(${watchSounds})()`, async page => {
      await press(page)
      await page.until("sounds.finished > 0")
      assert.deepEqual(await page.evaluate("sounds"), { started: 1, finished: 1, stopped: 0 })
      assert.equal(await page.evaluate("latencyHint"), "interactive")
    }))
}

test("fingers that land one by one don't all sound together at the first lift", () =>
  withPage(`(${watchSounds})()`, async page => {
    // Only the left hand can reach these.
    const touchPoints = []
    for (const [id, drum] of ["crash", "china", "floor_tom"].entries()) {
      touchPoints.push({ ...(await middleOf(page, drum)), id })
      await page.send("Input.dispatchTouchEvent", { type: "touchStart", touchPoints })
      await sleep(500)
    }

    await page.send("Input.dispatchTouchEvent", { type: "touchEnd", touchPoints: [] })
    await page.until("sounds.finished + sounds.stopped === 3")
    assert.deepEqual(await page.evaluate("sounds"), { started: 3, finished: 1, stopped: 2 })
  }))

#!/usr/bin/env node
// A browser keeps a page silent until it's been touched, and then the page has to ask for sound.
// A recording can't show that, so this has Chromium's real AudioContext and its real clock.
import assert from "node:assert/strict"
import { test } from "node:test"
import { setTimeout as sleep } from "node:timers/promises"
import { withPage } from "./support/chromium.mjs"

// This runs in the page. Chromium wakes a context by itself when a sound starts, which a page can't
// count on in every browser. It doesn't after a call of `suspend`, so here the page has to ask.
function watchSounds() {
  const { start } = AudioBufferSourceNode.prototype
  window.sounds = { started: 0, finished: 0, stopped: 0 }
  window.AudioContext = class extends AudioContext {
    constructor(options) {
      super(options)
      this.suspend()
      window.output = this
      window.latencyHint = options?.latencyHint ?? "interactive"
    }
  }
  AudioBufferSourceNode.prototype.start = function (...times) {
    sounds.started += 1
    const halfway = this.context.currentTime + this.buffer.duration / 2
    this.addEventListener("ended", () => {
      sounds[this.context.currentTime > halfway ? "finished" : "stopped"] += 1
    })
    start.apply(this, times)
  }
}

const asksForTap = `document.body.innerText.includes("Tap to wake the kit")`
const playLabel = `document.querySelector("#play").innerText`
const hands = `[...document.querySelectorAll(".stick")].map(stick => stick.getAttribute("d"))`

const onDesktop = steps => withPage(`(${watchSounds})()`, steps)
const onTouchScreen = steps => withPage(`(${watchSounds})()`, steps, { hasTouchScreen: true })

// Once the output has run for a while, anything that was waiting for it has begun.
async function untilAwake(page) {
  const asleepAt = await page.evaluate("output.currentTime")
  await page.until(`output.currentTime > ${asleepAt + 0.2} && !${asksForTap}`)
}

async function assertHeard(page, count) {
  await page.until(`sounds.finished >= ${count}`)
  assert.deepEqual(await page.evaluate("sounds"), { started: count, finished: count, stopped: 0 })
}

const firstPresses = {
  key: page => page.press("f"),
  click: async page => page.click(await page.middleOf("#drum-snare")),
}

for (const [name, press] of Object.entries(firstPresses)) {
  test(`the very first ${name} is played, on an output with the shortest delay`, () =>
    onDesktop(async page => {
      assert(!(await page.evaluate(asksForTap)))
      await press(page)
      await assertHeard(page, 1)
      assert.equal(await page.evaluate("latencyHint"), "interactive")
    }))
}

test("fingers that land on a sleeping kit only wake it, and the next is heard as it lands", () =>
  onTouchScreen(async page => {
    assert(await page.evaluate(asksForTap))
    const atRest = await page.evaluate(hands)
    const fingers = [0, 1, 2].map(id => page.finger(id))
    for (const [id, drum] of ["kick", "snare", "hi_hat"].entries()) {
      await fingers[id].land(await page.middleOf(`#drum-${drum}`))
      assert.deepEqual(await page.evaluate(hands), atRest)
      await sleep(500)
    }

    await Promise.all(fingers.map(finger => finger.lift()))
    await untilAwake(page)
    await assertHeard(page, 0)
    assert.match(await page.evaluate(playLabel), /Start the song/)

    await fingers[0].land(await page.middleOf("#drum-snare"))
    await assertHeard(page, 1)
    await fingers[0].lift()
    await sleep(500)
    await assertHeard(page, 1)
  }))

test("one quick tap on a drum wakes the kit, and sounds nothing", () =>
  onTouchScreen(async page => {
    await page.tap(await page.middleOf("#drum-snare"))
    await untilAwake(page)
    await assertHeard(page, 0)
  }))

test("the first tap on the button starts the song, and wakes the kit", () =>
  onTouchScreen(async page => {
    assert(await page.evaluate(asksForTap))
    await page.tap(await page.middleOf("#play"))
    await untilAwake(page)
    assert.match(await page.evaluate(playLabel), /Pause/)
  }))

// A browser allows sound as a key or a mouse goes down, but may wait for a finger or a pen to lift.
const pen = { pointerType: "pen" }
const inputsOf = page => [
  { name: "key", land: () => page.press("f"), lift() {}, playsAsleep: true },
  { name: "mouse", land: at => page.mouseDown(at), lift: at => page.mouseUp(at), playsAsleep: true },
  { name: "finger", ...page.finger() },
  { name: "pen", land: at => page.mouseDown(at, pen), lift: at => page.mouseUp(at, pen) },
]

const fallAsleep = `new Promise(resolve => {
  output.addEventListener("statechange", () => setTimeout(resolve, 50), { once: true })
  output.suspend()
})`

for (const onDevice of [onDesktop, onTouchScreen]) {
  const hasTouchScreen = onDevice === onTouchScreen

  test(`each input sounds as it lands or never, however often the sound sleeps, ${onDevice.name}`, () =>
    onDevice(async page => {
      const snare = await page.middleOf("#drum-snare")
      await page.press("f")
      await untilAwake(page)
      let presses = 1
      for (const { name, land, lift, playsAsleep } of inputsOf(page)) {
        for (const isAsleep of [true, false]) {
          const what = `a ${name}, with the sound ${isAsleep ? "asleep" : "awake"}`
          if (isAsleep) await page.evaluate(fallAsleep)
          assert.equal(await page.evaluate(asksForTap), isAsleep && hasTouchScreen, `before ${what}`)

          await land(snare)
          if (!isAsleep || playsAsleep) presses += 1
          else assert(await page.evaluate(asksForTap), what)
          assert.equal(await page.evaluate("sounds.started"), presses, what)

          await lift(snare)
          await untilAwake(page)
          await assertHeard(page, presses)
        }
      }
    }))

  test(`the words go when the browser wakes the sound by itself, ${onDevice.name}`, () =>
    onDevice(async page => {
      await page.press("f")
      await untilAwake(page)
      await page.evaluate(fallAsleep)
      await page.finger().land(await page.middleOf("#head"))
      assert(await page.evaluate(asksForTap))
      await page.evaluate("output.resume()")
      await untilAwake(page)
    }))
}

test("a browser with no sound asks for no tap, and its kit takes fingers", () =>
  withPage("delete window.AudioContext", async page => {
    const atRest = await page.evaluate(hands)
    await page.finger().land(await page.middleOf("#drum-snare"))
    assert.notDeepEqual(await page.evaluate(hands), atRest)
    assert(!(await page.evaluate(asksForTap)))
  }, { hasTouchScreen: true }))

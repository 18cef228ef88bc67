#!/usr/bin/env node
// Fingers on the controls, among other fingers and on a busy page.
import assert from "node:assert/strict"
import { test } from "node:test"
import { setTimeout as sleep } from "node:timers/promises"
import { keepDrumsStill, recordOneNote, testRandomFingers, withPhone } from "./support/kit.mjs"

const isRecording = `document.querySelector(".loop input").checked`
const playLabel = `document.querySelector("#play").innerText`

test("Record takes a tap during which the kick is hit, and one in a stall", () =>
  withPhone(async (page, pressed) => {
    const [record, kick] = [await page.middleOf(".loop input"), await page.middleOf("#drum-kick")]
    await page.perform([...page.tapAt(0, record, { lasting: 200 }), ...page.tapAt(50, kick, { id: 1 })])
    assert.equal(await page.evaluate(isRecording), true)
    await page.perform([[0, () => page.stall(250)], ...page.tapAt(5, record)])
    assert.equal(await page.evaluate(isRecording), false)
    assert.equal(await pressed(), "d")
  }))

// This runs in the page. It counts the steps from one.
function readControls() {
  return {
    isRecording: document.querySelector(".loop input").checked,
    hasBand: document.querySelector(".buttons input").checked,
    step: [...document.querySelectorAll(".step")].findIndex(step => step.firstElementChild) + 1,
  }
}

// Leaves the song paused at 5 s, with Record off and a snare on the loop's ninth step, or a later one
// if a busy machine held the press up. `assertMovedBy` goes by where it fell.
async function makeOneNoteLoop(page) {
  await page.evaluate(`(${pressOnSteps})({ 9: "KeyF", 17: "KeyZ", 25: "Space" })`)
  for (const selector of [".loop input", "#play"]) await page.tap(await page.middleOf(selector))
  await page.until(`${playLabel} === "Resume"`)
  const read = () => page.evaluate(`(${readControls})()`)
  const { step } = await read()
  assert(step >= 9)
  return {
    assertMovedBy: async steps =>
      assert.deepEqual(await read(), { isRecording: false, hasBand: true, step: step + steps }),
  }
}

// This runs in the page. It presses each key as its step lights up.
function pressOnSteps(codes) {
  for (const [number, code] of Object.entries(codes)) {
    const watcher = new MutationObserver(() => {
      watcher.disconnect()
      document.body.dispatchEvent(new KeyboardEvent("keydown", { code, bubbles: true }))
    })
    watcher.observe(document.querySelector(`.step:nth-child(${number})`), { attributes: true })
  }
}

test("a pen works a control, but not if it slides off, and nor does a finger that's cut off", () =>
  withPhone(async (page, pressed) => {
    const loop = await makeOneNoteLoop(page)
    assert.equal(await pressed(), "f")
    const [later, clear, snare] = await Promise.all(
      [".later", ".clear", "#drum-snare"].map(selector => page.middleOf(selector)),
    )
    const pen = { pointerType: "pen" }
    await page.click(later, pen)
    await loop.assertMovedBy(1)

    await page.mouseDown(clear, pen)
    await page.mouseMove(snare, pen)
    await page.mouseUp(snare, pen)
    await page.perform([[0, () => page.finger().land(clear)], [50, () => page.cutOffFingers()]])
    await loop.assertMovedBy(1)
    assert.equal(await pressed(), "")
    await page.press(" ")
    assert.equal(await page.evaluate(playLabel), "Pause")
  }))

test("two fingers on one control each work it, and two that spread apart don't zoom or scroll", () =>
  withPhone(async (page, pressed) => {
    // Chromium zooms only on a screen that says it's a phone's.
    await page.resize(844, 390, 1, { mobile: true })
    const loop = await makeOneNoteLoop(page)
    assert.equal(await pressed(), "f")
    const [later, caption] = [await page.middleOf(".later"), await page.middleOf(".caption")]
    const beside = (point, distance) => ({ ...point, x: point.x + distance })
    await page.perform([
      ...page.tapAt(0, beside(later, -8), { lasting: 150 }),
      ...page.tapAt(50, beside(later, 8), { lasting: 150, id: 1 }),
    ])
    await loop.assertMovedBy(2)

    await page.perform([-1, 1].flatMap((side, id) => {
      const finger = page.finger(id)
      const slides = [40, 70, 100, 130].map(far => [far * 2, () => finger.slide(beside(caption, side * far))])
      return [[0, () => finger.land(beside(caption, side * 15))], ...slides, [300, finger.lift]]
    }))
    const view = "[visualViewport.scale, visualViewport.pageLeft, visualViewport.pageTop]"
    assert.deepEqual(await page.evaluate(view), [1, 0, 0])
    assert.equal(await page.evaluate(playLabel), "Resume")
    assert.equal(await pressed(), "")
  }))

// What a finger can land on, and what it should do to the controls if it lifts there.
const targets = [
  { selector: ".loop input", work: state => (state.isRecording = !state.isRecording) },
  { selector: ".loop label span", work: state => (state.isRecording = !state.isRecording) },
  { selector: ".buttons label", work: state => (state.hasBand = !state.hasBand) },
  { selector: ".earlier", work: state => (state.step = (state.step + 30) % 32 + 1) },
  { selector: ".later", work: state => (state.step = state.step % 32 + 1) },
  { selector: "#drum-kick", drum: "d" },
  { selector: "#drum-timbale", drum: ";" },
  { selector: ".caption" },
]

testRandomFingers("each finger does just its own job", 2, async (page, pressed, dice) => {
  const { below, oneOf } = dice
  await recordOneNote(page)
  await pressed()
  const elsewhere = await Promise.all([".clear", "#drum-snare"].map(name => page.middleOf(name)))
  const places = await Promise.all(targets.map(({ selector }) => page.middleOf(selector)))
  const expected = await page.evaluate(`(${readControls})()`)
  for (let round = 0; round < 35; round++) {
    const stall = oneOf([0, 0, 250, 700])
    const steps = [[0, () => page.stall(stall)]]
    let drums = ""
    let time = 5
    for (let id = 0, fingers = 1 + below(4); id < fingers; id++) {
      const [finger, index, away] = [page.finger(id), below(targets.length), oneOf(elsewhere)]
      const place = places[index]
      const path = oneOf([[], [], [], [{ ...place, x: place.x + 18 }], [away], [away, place]])
      steps.push([time, () => finger.land(place)], [time + oneOf([50, 50, 200, 650]), finger.lift])
      path.forEach((point, move) => steps.push([time + 10 + move * 20, () => finger.slide(point)]))
      if (path.at(-1) !== away) targets[index].work?.(expected)
      drums += targets[index].drum ?? ""
      time += oneOf([15, 70, 220])
    }

    await page.perform(steps)
    const what = `round ${round}, with a stall of ${stall} ms`
    assert.deepEqual(await page.evaluate(`(${readControls})()`), expected, what)
    assert.equal(await pressed(), drums, what)
  }
})

test("a mouse, a key or an assistive tool works a control just after a finger has drummed", () =>
  withPhone(async page => {
    const [record, kick, head] = await Promise.all(
      [".loop input", "#drum-kick", "#head"].map(selector => page.middleOf(selector)),
    )
    const tool = () => page.evaluate(`document.querySelector(".loop input").click()`)
    const key = () => page.evaluate(`document.querySelector("#play").focus();
      document.querySelector(".loop input").focus()`).then(() => page.press(" "))
    let expected = false
    for (const work of [() => page.click(record), key, tool]) {
      const finger = page.finger()
      await finger.land(kick)
      await finger.slide(head)
      for (const before of [() => {}, finger.lift]) {
        await before()
        await work()
        assert.equal(await page.evaluate(isRecording), (expected = !expected))
      }
    }
  }))

test("a double tap doesn't work the control that takes the first one's place, even in a stall", () =>
  withPhone(async page => {
    await page.resize(390, 664, 1)
    const labels = `[...document.querySelectorAll(".buttons button")].map(button => button.innerText)`
    for (const [gap, stall] of [[120, 0], [120, 900], [700, 1200]]) {
      await page.evaluate("location.reload()")
      await sleep(1000)
      await page.until(`document.querySelector("#stage")`)
      await page.tap(await page.middleOf(".buttons button"))
      await sleep(700)

      // Start over comes here next, and would end the pause.
      await page.press(" ")
      const place = await page.middleOf(".buttons button")
      const taps = [5, 5 + gap].flatMap(time => page.tapAt(time, place))
      await page.perform([[0, () => page.stall(stall)], ...taps])
      const what = `${gap} ms apart, with a stall of ${stall} ms`
      assert.deepEqual(await page.evaluate(labels), ["Start over", "Resume"], what)
      await sleep(700)
      await page.perform(page.tapAt(0, place))
      assert.deepEqual(await page.evaluate(labels), ["Start over", "Pause"])
    }
  }))

test("a broad finger works a control that it lands just beside, but never from a drum", () =>
  withPhone(async (page, pressed) => {
    await keepDrumsStill(page)
    await recordOneNote(page)
    const broad = { radiusX: 25, radiusY: 25 }
    const play = await page.evaluate(`document.querySelector("#play").getBoundingClientRect().toJSON()`)
    for (const label of ["Pause", "Resume"]) {
      await page.perform(page.tapAt(0, { x: play.right + 3, y: play.top + 20, ...broad }))
      assert.equal(await page.evaluate(playLabel), label)
    }

    const before = await page.evaluate(`(${readControls})()`)
    for (const [width, height] of [[568, 320], [520, 560]]) {
      await page.resize(width, height, 1)
      await pressed()
      const points = await page.evaluate(`(${drumsNearControls})()`)
      assert(points.length > 0)
      for (const point of points) await page.tap({ ...point, ...broad })
      assert.equal((await pressed()).length, points.length)
      assert.deepEqual(await page.evaluate(`(${readControls})()`), before)
    }
  }))

// This runs in the page. For each control, it finds the nearest point that plays a drum.
function drumsNearControls() {
  const points = []
  for (let y = 0; y < innerHeight; y += 2) {
    for (let x = 0; x < innerWidth; x += 2) {
      if (document.elementFromPoint(x, y).closest("[data-drum]")) points.push({ x, y })
    }
  }

  return [...document.querySelectorAll("button, label")].map(control => {
    const { left, right, top, bottom } = control.getBoundingClientRect()
    const gap = ({ x, y }) => Math.hypot(Math.max(left - x, 0, x - right), Math.max(top - y, 0, y - bottom))
    return points.reduce((nearest, point) => (gap(point) < gap(nearest) ? point : nearest))
  })
}

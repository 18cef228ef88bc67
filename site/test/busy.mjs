#!/usr/bin/env node
// Fingers on a page that's too busy to answer one before the next comes.
import assert from "node:assert/strict"
import { test } from "node:test"
import { setTimeout as sleep } from "node:timers/promises"
import { keys, testRandomFingers, withPhone } from "./support/kit.mjs"

const score = `[...document.querySelectorAll(".score dd")].map(count => Number(count.innerText))`

test("two taps in a stall are two hits, and the arm grows as if there had been no stall", () =>
  withPhone(async (page, pressed) => {
    const [kick, openHat] = [await page.middleOf("#drum-kick"), await page.middleOf("#drum-open_hat")]
    await page.tap(await page.middleOf("#play"))
    await page.perform([
      [3000, () => page.stall(250)],
      ...page.tapAt(3005, kick),
      ...page.tapAt(3130, openHat),
    ])
    await page.until(`document.querySelectorAll(".arm").length === 3`)
    assert.equal(await pressed(), "dk")
    assert.deepEqual(await page.evaluate(score), [2, 0])
    assert(await page.evaluate(`document.querySelector("#arm-left_ribs") !== null`))
  }))

test("a hundred quick taps on a slow device are a hundred presses", () =>
  withPhone(async (page, pressed) => {
    const drums = [await page.middleOf("#drum-kick"), await page.middleOf("#drum-hi_hat")]
    await page.tap(await page.middleOf("#play"))
    await page.send("Emulation.setCPUThrottlingRate", { rate: 4 })
    const taps = Array.from({ length: 100 }, (_, tap) => page.tapAt(2000 + tap * 80, drums[tap % 2]))
    await page.perform(taps.flat())
    await sleep(500)
    assert.equal(await pressed(), "dj".repeat(50))
    const [hits, misses] = await page.evaluate(score)
    assert.equal(hits + misses, 100)
  }))

testRandomFingers("any fingers in any stall make a press each", 1, async (page, pressed, dice) => {
  const { below, oneOf } = dice
  const ids = await page.evaluate(`[...document.querySelectorAll(".piece")].map(piece => piece.id)`)
  const places = await Promise.all(ids.map(id => page.middleOf(`#${id} .cap`)))
  const head = await page.middleOf("#head")
  for (let round = 0; round < 20; round++) {
    const stall = oneOf([0, 250, 900])
    const steps = [[0, () => page.stall(stall)]]
    let expected = ""
    let time = 5
    for (let id = 0, fingers = 2 + below(4); id < fingers; id++) {
      const [finger, drum, lasting] = [page.finger(id), below(keys.length), oneOf([20, 50, 150])]
      steps.push([time, () => finger.land(places[drum])], [time + lasting, finger.lift])
      if (below(5) === 0) steps.push([time + 10, () => finger.slide(head)])
      expected += keys[drum]
      time += oneOf([15, 60, 60, 170, 560])
    }

    await page.perform(steps)
    assert.equal(await pressed(), expected, `round ${round}, with a stall of ${stall} ms`)
  }
})

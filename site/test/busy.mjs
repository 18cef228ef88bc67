#!/usr/bin/env node
// Fingers on a page that's too busy to answer one before the next comes.
import assert from "node:assert/strict"
import { test } from "node:test"
import { setTimeout as sleep } from "node:timers/promises"
import { withPhone } from "./support/kit.mjs"

const score = `[...document.querySelectorAll(".score dd")].map(count => Number(count.innerText))`

test("two taps in a stall are two hits, and the arm grows as if there had been no stall", () =>
  withPhone(async (page, pressed) => {
    const [kick, openHat] = [await page.middleOf("#drum-kick"), await page.middleOf("#drum-open_hat")]
    await page.tap(await page.middleOf("#play"))
    await page.perform([
      [3000, () => page.stall(250)],
      ...page.tapAt(3005, kick),
      ...page.tapAt(3130, openHat),
    ])
    await page.until(`document.querySelectorAll(".arm").length === 3`)
    assert.equal(await pressed(), "dk")
    assert.deepEqual(await page.evaluate(score), [2, 0])
    assert(await page.evaluate(`document.querySelector("#arm-left_ribs") !== null`))
  }))

test("a hundred quick taps on a slow device are a hundred presses", () =>
  withPhone(async (page, pressed) => {
    const drums = [await page.middleOf("#drum-kick"), await page.middleOf("#drum-hi_hat")]
    await page.tap(await page.middleOf("#play"))
    await page.send("Emulation.setCPUThrottlingRate", { rate: 4 })
    const taps = Array.from({ length: 100 }, (_, tap) => page.tapAt(2000 + tap * 80, drums[tap % 2]))
    await page.perform(taps.flat())
    await sleep(500)
    assert.equal(await pressed(), "dj".repeat(50))
    const [hits, misses] = await page.evaluate(score)
    assert.equal(hits + misses, 100)
  }))

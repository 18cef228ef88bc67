#!/usr/bin/env node
// Fingers on the controls, among other fingers and on a busy page.
import assert from "node:assert/strict"
import { test } from "node:test"
import { withPhone } from "./support/kit.mjs"

const isRecording = `document.querySelector(".loop input").checked`

test("Record takes a tap during which the kick is hit, and one in a stall", () =>
  withPhone(async (page, pressed) => {
    const [record, kick] = [await page.middleOf(".loop input"), await page.middleOf("#drum-kick")]
    await page.perform([...page.tapAt(0, record, { lasting: 200 }), ...page.tapAt(50, kick, { id: 1 })])
    assert.equal(await page.evaluate(isRecording), true)
    await page.perform([[0, () => page.stall(250)], ...page.tapAt(5, record)])
    assert.equal(await page.evaluate(isRecording), false)
    assert.equal(await pressed(), "d")
  }))

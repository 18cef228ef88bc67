#!/usr/bin/env node
// How many presses a gesture makes, with the events that a real browser sends.
import assert from "node:assert/strict"
import { test } from "node:test"
import { setTimeout as sleep } from "node:timers/promises"
import { recordOneNote, withKit } from "./support/kit.mjs"

test("each gesture makes just its own presses, whichever came before it", () =>
  withKit(async (page, pressed) => {
    const [snare, kick, head, footer] = await Promise.all(
      ["#drum-snare", "#drum-kick", "#head", ".caption"].map(selector => page.middleOf(selector)),
    )
    const middle = { button: "middle" }
    const [finger, otherFinger] = [page.finger(0), page.finger(1)]
    const hold = () => sleep(600)

    // Assistive tools differ in the events that they send, and in whether they count their clicks.
    const tool = (types, detail) =>
      page.evaluate(`for (const type of "${types}".split(" ")) {
        const Kind = type.startsWith("pointer") ? PointerEvent : MouseEvent
        const event = new Kind(type, { bubbles: true, detail: ${detail} })
        document.querySelector("#drum-snare").dispatchEvent(event)
      }`)
    const stallAt = type =>
      page.evaluate(`addEventListener("${type}", () => {
        for (const until = Date.now() + 600; Date.now() < until; );
      }, { once: true })`)

    // Each has the drums that it should press. These are tried before and after each other.
    const quick = [
      ["a click alone", "f", () => tool("click", 0)],
      ["a tool's whole click", "f", () => tool("pointerdown mousedown pointerup mouseup click", 0)],
      ["a tool's whole counted click", "f", () => tool("pointerdown pointerup click", 1)],
      ["a mouse's click", "f", () => page.click(snare)],
      ["a middle click", "", () => page.click(snare, middle)],
      ["a drag off the drum", "f", () => page.mouseDown(snare).then(() => page.mouseUp(head))],
      ["a drag off the stage", "f", () => page.mouseDown(snare).then(() => page.mouseUp(footer))],
      ["a drag onto the drum", "", () => page.mouseDown(head).then(() => page.mouseUp(snare))],
      ["a tap", "f", () => page.tap(snare)],
      ["two fingers", "df", async () => {
        await finger.land(kick)
        await otherFinger.land(snare)
        await Promise.all([finger.lift(), otherFinger.lift()])
      }],
      ["a touch that's cut off", "f", () => finger.land(snare).then(() => page.cutOffFingers())],
    ]

    // These are tried once each, apart from the counted click, which follows every gesture.
    const countedClick = ["a counted click", "f", () => hold().then(() => tool("mouseup click", 1))]
    const others = [
      ["a long click", "f", () => page.mouseDown(snare).then(hold).then(() => page.mouseUp(snare))],
      ["a long touch", "f", () => finger.land(snare).then(hold).then(finger.lift)],
      ["a click through a stall", "f", () => stallAt("pointerup").then(() => page.click(snare))],
      ["a tap through a stall", "f", () => stallAt("pointerup").then(() => page.tap(snare))],
      ["a click with a second button down", "f", async () => {
        await page.mouseDown(snare)
        await page.mouseDown(snare, { ...middle, buttons: 5 })
        await page.mouseUp(snare, { buttons: 4 })
        await page.mouseUp(snare, middle)
      }],
      ["a click alone while the mouse is down", "df", async () => {
        await page.mouseDown(kick)
        await tool("click", 0)
        await page.mouseUp(kick)
      }],
    ]

    const gestures = [
      ...quick.flatMap(first => quick.flatMap(second => [first, second])),
      ...[...quick, ...others].flatMap(first => [first, countedClick]),
    ]
    let before = "nothing"
    for (const [name, drums, make] of gestures) {
      await make()
      await page.evaluate("new Promise(requestAnimationFrame)")
      assert.equal(await pressed(), drums, `${name}, after ${before}`)
      before = name
    }
  }))

test("a click on the loop's panel presses no drum, and leaves Space to start and pause the song", () =>
  withKit(async (page, pressed) => {
    await page.resize(740, 360, 1)

    // The loop is empty, so all of its buttons are unavailable.
    const parts = [".loop label", ".earlier", ".later", ".undo", ".clear", ".steps"]
    for (const [index, part] of parts.entries()) {
      await page.click(await page.middleOf(part))
      await page.press(" ")
      const label = await page.evaluate(`document.querySelector("#play").innerText`)
      assert.equal(label, index % 2 === 0 ? "Pause" : "Resume", `after a click on ${part}`)
    }

    assert.equal(await pressed(), "")
  }))

test("Space only resumes the song, whatever state the browser has left a control in", () =>
  withKit(async page => {
    await page.resize(1280, 800, 1)
    await recordOneNote(page)
    const [clear, head] = [await page.middleOf(".clear"), await page.middleOf("#head")]
    const band = await page.middleOf(".buttons label")
    const focusOn = selector => page.evaluate(`document.querySelector("${selector}").focus()`)
    const read = `[...document.querySelectorAll("#play, #loop-size, input")]
      .map(part => part.checked ?? part.innerText.split("\\n")[0]).reverse()`

    // Each is what comes before Space, and what comes after it.
    const situations = {
      "the mouse is still down on Clear": [() => page.mouseDown(clear), () => page.mouseUp(head)],
      "a finger is still down on Clear, which has the focus": [
        async () => {
          for (const selector of [".later", ".clear"]) await focusOn(selector)
          await page.finger().land(clear)
          await sleep(300)
        },
        () => page.cutOffFingers(),
      ],
      "the window has come back to the front": [async () => {
        await page.click(clear, { button: "right" })
        await page.evaluate(`document.activeElement.blur()`)
        await focusOn(".clear")
      }],
      "Band's words have been clicked twice": [() => page.click(band).then(() => page.click(band))],
    }
    for (const [name, [before, after]] of Object.entries(situations)) {
      const [, ...rest] = await page.evaluate(read)
      await before()
      await page.press(" ")
      await after?.()
      assert.deepEqual(await page.evaluate(read), ["Pause", ...rest], name)
      await page.press(" ")
    }
  }))

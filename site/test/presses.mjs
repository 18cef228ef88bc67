#!/usr/bin/env node
// Which drum is pressed, and how often, by the events that a real browser sends.
import assert from "node:assert/strict"
import { test } from "node:test"
import { setTimeout as sleep } from "node:timers/promises"
import { withPage } from "./support/chromium.mjs"

const keys = "qwertyuiopasdfghjkl;"

// This runs in the page. Each drum is panned to a place of its own, whether it's hit or missed.
function watchPresses() {
  window.pans = []
  window.AudioContext = class extends AudioContext {
    state = "running"
  }
  window.StereoPannerNode = class extends StereoPannerNode {
    constructor(context, options) {
      super(context, options)
      pans.push(options.pan)
    }
  }
}

// Runs `steps`, whose `pressed()` gives the keys of the drums that have sounded since it last did.
function withKit(steps) {
  return withPage(`(${watchPresses})()`, async page => {
    for (const key of keys) await page.press(key)
    const pans = await page.evaluate("pans.splice(0)")
    assert.equal(new Set(pans).size, keys.length)
    await steps(page, async () => {
      const latest = await page.evaluate("pans.splice(0)")
      return latest.map(pan => keys[pans.indexOf(pan)]).join("")
    })
  })
}

test("each gesture makes just its own presses, whichever came before it", () =>
  withKit(async (page, pressed) => {
    const [snare, kick, head, footer] = await Promise.all(
      ["#drum-snare", "#drum-kick", "#head", ".caption"].map(selector => page.middleOf(selector)),
    )
    const middle = { button: "middle" }
    const hold = () => sleep(600)

    // Assistive tools differ in the events that they send, and in whether they count their clicks.
    const tool = (types, detail) =>
      page.evaluate(`for (const type of "${types}".split(" ")) {
        const Kind = type.startsWith("pointer") ? PointerEvent : MouseEvent
        const event = new Kind(type, { bubbles: true, detail: ${detail} })
        document.querySelector("#drum-snare").dispatchEvent(event)
      }`)
    const stallAt = type =>
      page.evaluate(`addEventListener("${type}", () => {
        for (const until = Date.now() + 600; Date.now() < until; );
      }, { once: true })`)

    // Each has the drums that it should press. These are tried before and after each other.
    const quick = [
      ["a click alone", "f", () => tool("click", 0)],
      ["a tool's whole click", "f", () => tool("pointerdown mousedown pointerup mouseup click", 0)],
      ["a tool's whole counted click", "f", () => tool("pointerdown pointerup click", 1)],
      ["a mouse's click", "f", () => page.click(snare)],
      ["a middle click", "", () => page.click(snare, middle)],
      ["a drag off the drum", "f", () => page.mouseDown(snare).then(() => page.mouseUp(head))],
      ["a drag off the stage", "f", () => page.mouseDown(snare).then(() => page.mouseUp(footer))],
      ["a drag onto the drum", "", () => page.mouseDown(head).then(() => page.mouseUp(snare))],
      ["a tap", "f", () => page.tap(snare)],
      ["two fingers", "df", () => page.touch(kick).then(() => page.tap(kick, snare))],
      ["a touch that's cut off", "f", () => page.touch(snare).then(() => page.cancelTouch())],
    ]

    // These are tried once each, apart from the counted click, which follows every gesture.
    const countedClick = ["a counted click", "f", () => hold().then(() => tool("mouseup click", 1))]
    const others = [
      ["a long click", "f", () => page.mouseDown(snare).then(hold).then(() => page.mouseUp(snare))],
      ["a long touch", "f", () => page.touch(snare).then(hold).then(() => page.lift())],
      ["a click through a stall", "f", () => stallAt("pointerup").then(() => page.click(snare))],
      ["a tap through a stall", "f", () => stallAt("pointerup").then(() => page.tap(snare))],
      ["a click with a second button down", "f", async () => {
        await page.mouseDown(snare)
        await page.mouseDown(snare, { ...middle, buttons: 5 })
        await page.mouseUp(snare, { buttons: 4 })
        await page.mouseUp(snare, middle)
      }],
      ["a click alone while the mouse is down", "df", async () => {
        await page.mouseDown(kick)
        await tool("click", 0)
        await page.mouseUp(kick)
      }],
    ]

    const gestures = [
      ...quick.flatMap(first => quick.flatMap(second => [first, second])),
      ...[...quick, ...others].flatMap(first => [first, countedClick]),
    ]
    let before = "nothing"
    for (const [name, drums, make] of gestures) {
      await make()
      await page.evaluate("new Promise(requestAnimationFrame)")
      assert.equal(await pressed(), drums, `${name}, after ${before}`)
      before = name
    }
  }))

// This runs in the page. It gives each piece a flat color, whose red is ten times its number, and
// hides what's drawn over the kit. It leaves alone which shapes are painted, and so what's hit.
function paintPieces() {
  for (const [index, piece] of document.querySelectorAll(".piece").entries()) {
    for (const shape of piece.querySelectorAll("*")) {
      for (const paint of ["fill", "stroke"]) {
        const isPainted = !["none", "rgba(0, 0, 0, 0)"].includes(getComputedStyle(shape)[paint])
        if (isPainted) shape.style[paint] = `rgb(${index * 10} 255 1)`
      }
      shape.style.filter = "none"
    }
  }
  for (const cover of document.querySelectorAll("header, .in-front, .turn-hint")) {
    cover.style.opacity = 0
  }
}

// This runs in the page too. For each piece in the picture, and each element that would take a
// pointer somewhere on it, it returns one such point.
async function pointsToTry(png) {
  const bytes = Uint8Array.from(atob(png), letter => letter.charCodeAt(0))
  const picture = await createImageBitmap(new Blob([bytes]))
  const pen = new OffscreenCanvas(picture.width, picture.height).getContext("2d")
  pen.drawImage(picture, 0, 0)
  const { data, width } = pen.getImageData(0, 0, picture.width, picture.height)
  const colors = new Uint32Array(data.buffer)
  const found = [...document.querySelectorAll(".piece")].map(() => new Map())
  for (let y = 1; y < innerHeight; y++) {
    for (let x = 1; x < innerWidth; x++) {
      const at = (y * width + x) * devicePixelRatio
      const [red, green, blue] = data.subarray(at * 4, at * 4 + 3)
      if (red % 10 !== 0 || green !== 255 || blue !== 1) continue

      // A point is the corner of four of the picture's pixels.
      if ([1, width, width + 1].some(back => colors[at - back] !== colors[at])) continue
      found[red / 10].set(document.elementFromPoint(x, y), { x, y })
    }
  }

  return found.map(points => [...points.values()])
}

for (const [width, height] of [[1280, 800], [740, 360], [520, 560]]) {
  test(`every visible part of a drum plays that drum, at ${width} by ${height}`, () =>
    withKit(async (page, pressed) => {
      // This keeps a drum still after it's been hit.
      const features = [{ name: "prefers-reduced-motion", value: "reduce" }]
      await page.send("Emulation.setEmulatedMedia", { features })
      await page.send("Emulation.setTouchEmulationEnabled", { enabled: true })
      await page.resize(width, height, 3)
      await page.evaluate(`(${paintPieces})()`)
      const { data } = await page.send("Page.captureScreenshot")
      const pieces = await page.evaluate(`(${pointsToTry})("${data}")`)

      // Only the picture needs the finer screen, which is slow to draw.
      await page.resize(width, height, 1)
      const strays = []
      for (const [index, points] of pieces.entries()) {
        assert(points.length >= 3, `${keys[index]} should be in the picture`)
        for (const point of points) {
          // A browser may move a broad touch to something nearby that it takes for a control.
          await page.click(point)
          await page.tap({ ...point, radiusX: 15, radiusY: 15 })
          const played = (await pressed()) || "nothing"
          if (played !== keys[index].repeat(2)) strays.push(`${keys[index]} played ${played}`)
        }
      }

      assert.deepEqual(strays, [])
    }))
}

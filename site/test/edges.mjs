#!/usr/bin/env node
// Which drum is played at each point of the picture.
import assert from "node:assert/strict"
import { test } from "node:test"
import { keepDrumsStill, keys, withKit } from "./support/kit.mjs"

// This runs in the page. It gives each piece a flat color, whose red is ten times its number, and
// hides what's drawn over the kit. It leaves alone which shapes are painted, and so what's hit.
function paintPieces() {
  for (const [index, piece] of document.querySelectorAll(".piece").entries()) {
    for (const shape of piece.querySelectorAll("*")) {
      for (const paint of ["fill", "stroke"]) {
        const isPainted = !["none", "rgba(0, 0, 0, 0)"].includes(getComputedStyle(shape)[paint])
        if (isPainted) shape.style[paint] = `rgb(${index * 10} 255 1)`
      }
      shape.style.filter = "none"
    }
  }
  for (const cover of document.querySelectorAll("header, .in-front, .turn-hint")) {
    cover.style.opacity = 0
  }
}

// This runs in the page too. For each piece in the picture, and each element that would take a
// pointer somewhere on it, it returns one such point.
async function pointsToTry(png) {
  const bytes = Uint8Array.from(atob(png), letter => letter.charCodeAt(0))
  const picture = await createImageBitmap(new Blob([bytes]))
  const pen = new OffscreenCanvas(picture.width, picture.height).getContext("2d")
  pen.drawImage(picture, 0, 0)
  const { data, width } = pen.getImageData(0, 0, picture.width, picture.height)
  const colors = new Uint32Array(data.buffer)
  const found = [...document.querySelectorAll(".piece")].map(() => new Map())
  for (let y = 1; y < innerHeight; y++) {
    for (let x = 1; x < innerWidth; x++) {
      const at = (y * width + x) * devicePixelRatio
      const [red, green, blue] = data.subarray(at * 4, at * 4 + 3)
      if (red % 10 !== 0 || green !== 255 || blue !== 1) continue

      // A point is the corner of four of the picture's pixels.
      if ([1, width, width + 1].some(back => colors[at - back] !== colors[at])) continue
      found[red / 10].set(document.elementFromPoint(x, y), { x, y })
    }
  }

  return found.map(points => [...points.values()])
}

for (const [width, height] of [[1280, 800], [740, 360], [667, 375], [520, 560]]) {
  test(`every visible part of a drum plays that drum, at ${width} by ${height}`, () =>
    withKit(async (page, pressed) => {
      await keepDrumsStill(page)
      await page.send("Emulation.setTouchEmulationEnabled", { enabled: true })
      await page.resize(width, height, 3)
      await page.evaluate(`(${paintPieces})()`)
      const { data } = await page.send("Page.captureScreenshot")
      const pieces = await page.evaluate(`(${pointsToTry})("${data}")`)

      // Only the picture needs the finer screen, which is slow to draw.
      await page.resize(width, height, 1)
      const strays = []
      for (const [index, points] of pieces.entries()) {
        assert(points.length >= 3, `${keys[index]} should be in the picture`)
        for (const point of points) {
          // A browser may move a broad touch to something nearby that it takes for a control.
          await page.click(point)
          await page.tap({ ...point, radiusX: 15, radiusY: 15 })
          const played = (await pressed()) || "nothing"
          if (played !== keys[index].repeat(2)) strays.push(`${keys[index]} played ${played}`)
        }
      }

      assert.deepEqual(strays, [])
    }))
}

// Serves the built site, and drives it in Chromium over the DevTools pipe.
import { spawn } from "node:child_process"
import { once } from "node:events"
import { mkdtemp, readFile, rm } from "node:fs/promises"
import { createServer } from "node:http"
import { tmpdir } from "node:os"
import { extname, join } from "node:path"
import { setTimeout as sleep } from "node:timers/promises"

const contentTypes = { ".html": "text/html", ".js": "text/javascript", ".css": "text/css" }

async function serve(site) {
  const server = createServer(async (request, response) => {
    const { pathname } = new URL(request.url, "http://127.0.0.1")
    const file = join(site, pathname === "/" ? "index.html" : pathname)
    const body = await readFile(file).catch(() => null)
    const type = contentTypes[extname(file)] ?? "application/octet-stream"
    response.writeHead(body ? 200 : 404, { "content-type": type }).end(body)
  })
  await once(server.listen(0, "127.0.0.1"), "listening")
  return server.unref()
}

// Returns a function that sends a command and gives its result. Each message ends in a zero byte.
function connect(chromium) {
  const waiting = new Map()
  let lastId = 0
  let unread = ""
  chromium.stdio[4].setEncoding("utf8").on("data", text => {
    const messages = (unread + text).split("\0")
    unread = messages.pop()
    for (const reply of messages.map(message => JSON.parse(message))) waiting.get(reply.id)?.(reply)
  })

  return async (method, params = {}, sessionId) => {
    const id = ++lastId
    chromium.stdio[3].write(JSON.stringify({ id, method, params, sessionId }) + "\0")
    const reply = await new Promise(resolve => waiting.set(id, resolve))
    if (reply.error) throw new Error(`${method}: ${reply.error.message}`)
    return reply.result
  }
}

class Page {
  constructor(send) {
    this.send = send
  }

  async evaluate(expression) {
    const options = { expression, awaitPromise: true, returnByValue: true }
    const { result, exceptionDetails } = await this.send("Runtime.evaluate", options)
    if (exceptionDetails) throw new Error(`${expression}: ${result.description}`)
    return result.value
  }

  async until(condition) {
    const deadline = Date.now() + 60_000
    while (!(await this.evaluate(`Boolean(${condition})`))) {
      if (Date.now() > deadline) throw new Error(`this never became true: ${condition}`)
      await sleep(20)
    }
  }

  async press(key) {
    const code = { " ": "Space", ";": "Semicolon" }[key] ?? `Key${key.toUpperCase()}`
    for (const type of ["keyDown", "keyUp"]) {
      await this.send("Input.dispatchKeyEvent", { type, key, code })
    }
  }

  resize(width, height, deviceScaleFactor, { mobile = false } = {}) {
    const screen = { width, height, deviceScaleFactor, mobile }
    return this.send("Emulation.setDeviceMetricsOverride", screen)
  }

  async middleOf(selector) {
    const box = await this.evaluate(
      `document.querySelector("${selector}").getBoundingClientRect().toJSON()`,
    )
    return { x: box.x + box.width / 2, y: box.y + box.height / 2 }
  }

  mouseDown(point, options) {
    return this.#mouse({ type: "mousePressed", ...point, ...options })
  }

  mouseMove(point, options) {
    return this.#mouse({ type: "mouseMoved", ...point, ...options })
  }

  mouseUp(point, options) {
    return this.#mouse({ type: "mouseReleased", ...point, ...options })
  }

  async click(point, options) {
    await this.mouseDown(point, options)
    await this.mouseUp(point, options)
  }

  #mouse(event) {
    return this.send("Input.dispatchMouseEvent", { button: "left", clickCount: 1, ...event })
  }

  // A finger lands, slides and lifts whatever the others are doing. Each needs an id of its own.
  finger(id = 0) {
    const send = (type, point) =>
      this.send("Input.dispatchTouchEvent", { type, touchPoints: [{ ...point, id }] })
    let place
    return {
      land: point => send("touchStart", (place = point)),
      slide: point => send("touchMove", (place = point)),
      lift: () => send("touchEnd", place),
    }
  }

  async tap(point) {
    const finger = this.finger()
    await finger.land(point)
    await finger.lift()
  }

  // The browser takes away every finger that's down, as it does for an incoming call.
  cutOffFingers() {
    return this.send("Input.dispatchTouchEvent", { type: "touchCancel", touchPoints: [] })
  }

  stall(ms) {
    return this.evaluate(`for (const until = Date.now() + ${ms}; Date.now() < until; );`)
  }

  // Takes each `[ms, step]` on time, without waiting for the page to answer the one before. A tap's
  // click is sent only once the page has answered its lift, so this waits for those too.
  async perform(steps) {
    const start = Date.now()
    const answers = []
    for (const [ms, step] of steps.toSorted(([first], [second]) => first - second)) {
      await sleep(Math.max(start + ms - Date.now(), 0))
      answers.push(step())
    }

    await Promise.all(answers)
    for (let frame = 0; frame < 3; frame++) await this.evaluate("new Promise(requestAnimationFrame)")
  }

  // The steps of a tap, for `perform`.
  tapAt(ms, point, { id = 0, lasting = 50 } = {}) {
    const finger = this.finger(id)
    return [[ms, () => finger.land(point)], [ms + lasting, finger.lift]]
  }
}

// Runs `steps` on the page in a new browser. The script `prelude` runs before the page's own.
export async function withPage(prelude, steps, { hasTouchScreen = false } = {}) {
  const server = await serve(process.env.SITE)
  const profile = await mkdtemp(join(tmpdir(), "listen-"))
  const flags = [
    "--headless",
    "--remote-debugging-pipe",
    "--disable-background-networking",
    "--mute-audio",
    "--autoplay-policy=document-user-activation-required",
    `--user-data-dir=${profile}`,
    // Root can't have Chromium's sandbox.
    ...(process.getuid?.() === 0 ? ["--no-sandbox"] : []),
  ]
  const stdio = ["ignore", "ignore", "ignore", "pipe", "pipe"]
  const chromium = spawn(process.env.CHROME_PATH ?? "chromium", flags, { stdio })
  const exited = once(chromium, "exit")
  const send = connect(chromium)
  try {
    const { targetId } = await send("Target.createTarget", { url: "about:blank" })
    const { sessionId } = await send("Target.attachToTarget", { targetId, flatten: true })
    const page = new Page((method, params) => send(method, params, sessionId))
    await page.send("Page.enable")
    await page.send("Emulation.setTouchEmulationEnabled", { enabled: hasTouchScreen })
    await page.send("Page.addScriptToEvaluateOnNewDocument", { source: prelude })
    await page.send("Page.navigate", { url: `http://127.0.0.1:${server.address().port}/` })
    await page.until(`document.querySelector("#stage")`)
    return await steps(page)
  } finally {
    send("Browser.close")
    await exited
    server.close()
    await rm(profile, { recursive: true, force: true, maxRetries: 10 })
  }
}

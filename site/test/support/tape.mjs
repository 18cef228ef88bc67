// Records what the page sends to the loudspeakers. Chromium renders the page's own audio graph, but
// offline, and time passes only when a test says so. So a slow machine hears the same samples.
import { withPage } from "./chromium.mjs"

const sampleRate = 44_100

// This runs in the page, where it takes the place of the audio device, the clock and the timers.
function installTape(seconds, sampleRate) {
  const { resume } = OfflineAudioContext.prototype
  const { start } = AudioBufferSourceNode.prototype
  const timers = new Map()
  let context, rendered, now = 0, lastTimer = 0, sounds = 0, buffers = 0
  let isAsleep = false, slept = 0

  window.AudioContext = function () {
    context = new OfflineAudioContext(2, seconds * sampleRate, sampleRate)
    return Object.defineProperties(context, {
      state: { get: () => (isAsleep ? "suspended" : "running") },
      resume: { value: async () => {} },
    })
  }
  AudioBufferSourceNode.prototype.start = function (...times) {
    sounds += 1
    start.apply(this, times)
  }
  window.AudioBuffer = class extends AudioBuffer {
    constructor(options) {
      super(options)
      buffers += 1
    }
  }
  performance.now = () => now
  window.clearTimeout = id => timers.delete(id)
  window.setTimeout = (run, delay = 0) => {
    timers.set(++lastTimer, { id: lastTimer, run, due: now + delay })
    return lastTimer
  }

  const frame = () => Math.round(context.currentTime * sampleRate)
  const roll = () => (rendered ? resume.call(context) : void (rendered = context.startRendering()))

  // Web Audio renders 128 frames at a time, and can pause only between those.
  async function rollTo(time) {
    if (isAsleep) slept += time - now
    now = time
    const target = Math.floor(((time - slept) / 1000) * sampleRate / 128) * 128
    if (target > frame()) await Promise.all([context.suspend((target - 0.5) / sampleRate), roll()])
  }

  window.tape = {
    mark: () => ({ frame: frame(), sounds }),
    buffersMade: () => buffers,
    // While the output is asleep the page goes on, but the sound and the tape stand still.
    setAsleep: value => (isAsleep = value),
    // The sound goes on, but the page is too busy to run its timers.
    stall: ms => rollTo(now + ms),
    async wait(ms) {
      const end = now + ms
      for (;;) {
        const [timer] = [...timers.values()].sort((a, b) => a.due - b.due)
        if (!timer || timer.due > end) return rollTo(end)
        timers.delete(timer.id)
        await rollTo(Math.max(timer.due, now))
        timer.run()
        await scheduler.postTask(() => {})
      }
    },
    async stop() {
      await roll()
      this.recording = await rendered
    },
    clip(from, to) {
      return [0, 1].map(side => Array.from(this.recording.getChannelData(side).subarray(from, to)))
    },
  }
}

// Runs `steps`, which can `wait(ms)`, `stall(ms)`, `setAsleep(value)`, and `play(keys, ms)` at one
// instant. For each `play`, this returns up to `ms` of both channels, and how many sounds began
// before the next.
export function record(seconds, steps) {
  return withPage(`(${installTape})(${seconds}, ${sampleRate})`, async page => {
    const takes = []
    await steps({
      page,
      wait: ms => page.evaluate(`tape.wait(${ms})`),
      stall: ms => page.evaluate(`tape.stall(${ms})`),
      setAsleep: value => page.evaluate(`tape.setAsleep(${value})`),
      async play(keys, ms = 150) {
        takes.push({ keys, ms, ...(await page.evaluate("tape.mark()")) })
        for (const key of keys) await page.press(key)
      },
    })

    await page.evaluate("tape.stop()")
    const end = await page.evaluate("tape.mark()")
    const clips = []
    for (const [index, { keys, ms, frame, sounds }] of takes.entries()) {
      const next = takes[index + 1] ?? end
      const until = Math.min(frame + frames(ms), next.frame)
      const [left, right] = await page.evaluate(`tape.clip(${frame}, ${until})`)
      const both = left.map((sample, at) => sample + right[at])
      clips.push({ keys, left, right, both, sounds: next.sounds - sounds })
    }

    return clips
  })
}

export const frames = ms => Math.round((ms / 1000) * sampleRate)

export const peak = samples => samples.reduce((most, sample) => Math.max(most, Math.abs(sample)), 0)

// How often the wave rises through zero.
export const cycles = samples =>
  samples.filter((sample, at) => samples[at - 1] < 0 && sample >= 0).length

// This is 1 for the same wave at any volume, and near 0 for unrelated ones.
export function likeness(first, second) {
  const dot = (a, b) => a.reduce((sum, sample, at) => sum + sample * b[at], 0)
  return dot(first, second) / Math.sqrt(dot(first, first) * dot(second, second))
}

// Random choices that a seed repeats.
export function dice(seed) {
  const below = limit => {
    seed = (Math.imul(seed, 1664525) + 1013904223) >>> 0
    return Math.floor((seed / 2 ** 32) * limit)
  }

  return { below, oneOf: choices => choices[below(choices.length)] }
}

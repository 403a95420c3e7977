// Runs inside the page, and records it. The page's Web Audio is Chromium's own, but it's rendered
// to memory, in step with frames that a test asks for. So a slow machine hears just the same.
// Times are in milliseconds on the sound card's clock, which stands still while it sleeps.
{
  const query = new URLSearchParams(location.search)
  const samplesPerMs = Number(query.get("kHz") ?? 48)
  const longestRecording = 1000 * Number(query.get("seconds") ?? 8)

  // This is a whole number of Web Audio's blocks of 128 samples.
  const usualFrameMs = 16

  const kicks = [], starts = [], pitches = [], frameRequests = new Map()
  let card = null, isSoundAllowed = true, pageTime = 1000, lastRequest = 0, lastAges = new Map()

  window.AudioContext = class extends OfflineAudioContext {
    isAwake = false
    #rendered = null
    #msDue = 0

    constructor() {
      super(2, longestRecording * samplesPerMs, 1000 * samplesPerMs)
      if (card) throw new Error("The page made a second AudioContext.")
      card = this
    }

    get state() { return this.isAwake ? "running" : "suspended" }
    get now() { return this.currentTime * 1000 }

    async resume() {
      if (!isSoundAllowed) throw new DOMException("Sound is forbidden.", "NotAllowedError")
      this.isAwake = true
    }

    // Renders up to the next stop, or else to the end. The result is the whole recording.
    render() {
      if (this.#rendered) super.resume()
      return this.#rendered ??= this.startRendering()
    }

    async renderFrame(frameMs) {
      // A stop is rounded up to a whole block, so this aims a little short.
      this.#msDue += frameMs
      const stopped = super.suspend((this.#msDue - 0.1) / 1000)
      this.render()
      await stopped
    }
  }

  for (const { prototype } of [AudioBufferSourceNode, AudioScheduledSourceNode]) {
    const { start } = prototype
    prototype.start = function (when = 0, ...rest) {
      starts.push(Math.max(when * 1000, card.now))
      pitches.push(this.playbackRate.value)
      start.call(this, when, ...rest)
    }
  }

  window.requestAnimationFrame = callback => {
    frameRequests.set(++lastRequest, callback)
    return lastRequest
  }
  window.cancelAnimationFrame = request => frameRequests.delete(request)

  const letPageSettle = () => scheduler.postTask(() => {})

  async function showFrame(frameMs) {
    if (card?.isAwake) await card.renderFrame(frameMs)
    pageTime += frameMs
    const callbacks = [...frameRequests.values()]
    frameRequests.clear()
    for (const callback of callbacks) callback(pageTime)
    await letPageSettle()
  }

  // The kicks that are new on the roll that the page draws, oldest first. Its rows count from 0.
  function newKicks() {
    const paths = [...document.querySelectorAll(".roll .marks")].map(it => it.getAttribute("d"))
    const ages = new Map()
    for (const [, x, y] of paths.join("").matchAll(/M(-?\d+) (\d+)/g)) {
      const row = Math.floor(y / 10)
      ages.set(row, Math.min(-x, ages.get(row) ?? Infinity))
    }

    const found = [...ages].filter(([row, age]) => age < (lastAges.get(row) ?? Infinity))
    lastAges = ages
    return found.map(([row, age]) => ({ row, age })).sort((a, b) => b.age - a.age)
  }

  async function control(label) {
    for (let tries = 0; tries < 3000; tries++) {
      const found = document.querySelector(`[aria-label="${label}"]`)
        ?? [...document.querySelectorAll("button")].find(it => it.textContent === label)
      if (found) return found
      await new Promise(resolve => setTimeout(resolve, 10))
    }

    throw new Error(`Nothing is labeled "${label}".`)
  }

  async function fire(label, event) {
    (await control(label)).dispatchEvent(event)
    await letPageSettle()
  }

  window.studio = {
    click: label => fire(label, new MouseEvent("click", { bubbles: true })),
    press: (label, key) => fire(label, new KeyboardEvent("keydown", { key, bubbles: true })),
    flick: number => studio.press(`Flick metronome ${number}`, "Enter"),
    now: () => card.now,

    async choose(label, value) {
      (await control(label)).value = value
      await fire(label, new Event("change", { bubbles: true }))
    },

    // Once sound is allowed again, it's up to the page to wake its context.
    allowSound(isAllowed) {
      isSoundAllowed = isAllowed
      if (card && !isAllowed) card.isAwake = false
    },

    // Lets time pass, and notes each kick under the name of this part of the test.
    async play(ms, part = "", frameMs = usualFrameMs) {
      for (let played = 0; played < ms; played += frameMs) {
        await showFrame(frameMs)
        for (const { row, age } of newKicks()) kicks.push({ part, row, at: (card?.now ?? 0) - age })
      }
    },

    // Gives the kicks so far, and when each source started, and at what pitch.
    notes: () => ({ kicks, starts, pitches }),

    // Gives the kicks, the times when sources started, and each ear's peak in each millisecond.
    async finish() {
      const recording = await card.render()
      const [left, right] = [0, 1].map(channel => {
        const levels = recording.getChannelData(channel).map(Math.abs)
        return Array.from({ length: longestRecording }, (_, ms) =>
          Math.max(...levels.subarray(ms * samplesPerMs, (ms + 1) * samplesPerMs)))
      })
      return { kicks, starts, left, right }
    },
  }
}

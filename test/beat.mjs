#!/usr/bin/env node
// Listens to a steady metronome in the built page, on slow and quick screens. The steps that are
// given to `visit` run in the page, where support/studio.js is `studio`.
import assert from "node:assert/strict"
import { readFile } from "node:fs/promises"
import { after, test } from "node:test"
import { openBrowser } from "./support/chromium.mjs"

const preload = await readFile(new URL("support/studio.js", import.meta.url), "utf8")
const browser = await openBrowser(process.env.SITE, preload)
after(() => browser.close())

// Metronome 1 stands on the table, so it kicks every 500 ms.
const table = "120 [159 162 160 158 161 160 159 162 160 161 158]"

// Starts them, and plays each stretch of `[milliseconds, the length of its frames]`. Gives the times
// of metronome 1's strokes, and how long each came after its kick.
async function listen(stretches) {
  const address = `/?table=${encodeURIComponent(table)}&seconds=64&kHz=24`
  const { kicks, starts, pitches } = await browser.visit(address, async stretches => {
    await studio.choose("Voice", "marimba")
    await studio.click("Start them")
    for (const [ms, frameMs] of stretches) await studio.play(ms, "", frameMs)
    return studio.notes()
  }, stretches)

  // Only metronome 1 is played at the marimba's own pitch.
  const strokes = starts.filter((_, i) => pitches[i] === 1)
  const own = kicks.filter(kick => kick.row === 0)
  assert.deepEqual([starts.length, strokes.length], [kicks.length, own.length])
  assert(strokes.length > 110, `there were only ${strokes.length} strokes`)
  return { strokes, delays: strokes.map((at, i) => at - own[i].at) }
}

// The gaps that are over 10 ms out, from the third second on.
function stumbles(strokes) {
  const settled = strokes.filter(at => at >= 2000)
  return settled.slice(1).map((at, i) => at - settled[i]).filter(gap => Math.abs(gap - 500) > 10)
}

// Quick screens take longer to play, so slow/beat.sh asks for those.
for (const rate of (process.env.RATES ?? "12 20").split(" ").map(Number)) {
  test(`a steady beat is heard steady for a minute, at ${rate} frames a second`, async () => {
    const { strokes, delays } = await listen([[60000, 1000 / rate]])
    assert.deepEqual(stumbles(strokes), [])
    if (rate === 60) assert(delays.every(delay => delay < 60), `the delays are ${delays}`)
  })
}

test("a slow frame every five seconds costs one stumble at most", async () => {
  const { strokes } = await listen(Array(12).fill([[4920, 1000 / 60], [80, 80]]).flat())
  assert(stumbles(strokes).length <= 1, `it stumbled with gaps of ${stumbles(strokes)}`)
})

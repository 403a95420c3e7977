#!/usr/bin/env node
// Listens to the built page, to see that each kick makes one tick on the far side of the Speaker
// port. The steps that are given to `visit` run in the page, where support/studio.js is `studio`.
import assert from "node:assert/strict"
import { readFile } from "node:fs/promises"
import { after, test } from "node:test"
import { openBrowser } from "./support/chromium.mjs"

const preload = await readFile(new URL("support/studio.js", import.meta.url), "utf8")
const browser = await openBrowser(process.env.SITE, preload)
after(() => browser.close())

// These are shares of full scale.
const silent = 0.001, clearlyHeard = 0.05

const peak = (levels, from = 0, to = Infinity) =>
  Math.max(0, ...levels.slice(Math.max(from, 0), to))
const bothEars = take => take.left.map((level, ms) => Math.max(level, take.right[ms]))
const times = kicks => kicks.map(kick => kick.at)

// The moments when the sound jumps well above what was ringing just before.
function onsets(take) {
  const levels = bothEars(take), found = []
  for (let ms = 0; ms < levels.length; ms++) {
    if (levels[ms] > silent + 1.3 * peak(levels, ms - 15, ms)) {
      found.push(ms)
      ms += 10
    }
  }

  return found
}

// With frames of 16 ms, the page plays 40 ms after a kick, and its limiter adds 6.
function expectOneEach(sounds, kicks) {
  assert.equal(sounds.length, kicks.length, `sounds at ${sounds}, for kicks at ${times(kicks)}`)
  const delays = sounds.map((at, i) => at - kicks[i].at)
  assert(delays.every(delay => 39 < delay && delay < 64), `the delays are ${delays}`)
  return delays
}

function expectTicks(take, kicks) {
  assert(kicks.length >= 3, `there were only ${kicks.length} kicks`)
  expectOneEach(onsets(take), kicks)
  const peaks = onsets(take).map(at => peak(bothEars(take), at, at + 20))
  assert(peaks.every(level => level > clearlyHeard), `the ticks peak at ${peaks}`)
}

test("each kick is heard once, in the voice that's chosen", async () => {
  const ringing = []
  for (const voice of ["clockwork", "marimba", "bells"]) {
    const take = await browser.visit("/?table=120", async voice => {
      await studio.choose("Voice", voice)
      await studio.flick(1)
      await studio.play(3000)
      return studio.finish()
    }, voice)
    expectTicks(take, take.kicks)
    expectOneEach(take.starts, take.kicks)
    ringing.push(bothEars(take).findLastIndex(level => level > silent) - take.starts.at(-1))
  }

  const [clockwork, marimba, bells] = ringing
  assert(2 * clockwork < marimba && 2 * marimba < bells && bells < 1510, `they ring for ${ringing}`)
})

test("a crowd's ticks are each struck once, and keep their spacing", async () => {
  const take = await browser.visit("/?experiment=crowd", async () => {
    for (let number = 1; number <= 12; number++) {
      await studio.flick(number)
      await studio.play(16 * (number % 3))
    }

    await studio.play(3000)
    return studio.finish()
  })
  assert(take.kicks.length > 80)
  const delays = expectOneEach(take.starts, take.kicks)
  assert(Math.max(...delays) - Math.min(...delays) < 0.01, `the delays are ${delays}`)
})

test("the sound is just as prompt after a hidden tab comes back", async () => {
  const take = await browser.visit("/?table=120&seconds=12", async () => {
    await studio.flick(1)
    await studio.play(1300)
    await studio.play(5000, "hidden", 5000)
    await studio.play(2000)
    return studio.notes()
  })
  assert(take.kicks.length >= 6, `there were only ${take.kicks.length} kicks`)
  expectOneEach(take.starts, take.kicks)
})

test("twelve kicks at the same moment are all struck, and don't clip", async () => {
  // Empty boards crowd them all toward one ear, and a faster sound card catches sharper peaks.
  const twelve = "200%20".repeat(12), boards = "[]".repeat(5)
  const cases = [twelve, boards + twelve, `${twelve + boards}&kHz=96`, `${boards + twelve}&kHz=192`]
    .flatMap(table => ["clockwork", "marimba", "bells"].map(voice => ({ table, voice })))
  for (const { table, voice } of cases) {
    const take = await browser.visit(`/?table=${table}`, async voice => {
      await studio.choose("Voice", voice)
      for (let number = 1; number <= 12; number++) await studio.flick(number)
      await studio.play(1600)
      return studio.finish()
    }, voice)
    assert.equal(take.kicks.length, 12 * new Set(times(take.kicks)).size)
    expectOneEach(take.starts, take.kicks)
    const loudest = peak(bothEars(take))
    assert(clearlyHeard < loudest && loudest < 1, `${voice} peaks at ${loudest}`)
  }
})

test("a knock is silent, and its ticks are heard, even as the first thing done", async () => {
  const knock = async () => {
    await studio.click("Knock")
    await studio.play(3000)
    return studio.finish()
  }

  const take = await browser.visit("/?table=[120]", knock)
  expectTicks(take, take.kicks)
  const empty = await browser.visit("/?table=[]%20120", knock)
  assert.deepEqual([empty.kicks, empty.starts, peak(bothEars(empty))], [[], [], 0])
})

test("a metronome is heard from its own side", async () => {
  for (const [number, near, far] of [[1, "left", "right"], [4, "right", "left"]]) {
    const take = await browser.visit("/?table=120%20120%20120%20120", async number => {
      await studio.flick(number)
      await studio.play(1000)
      return studio.finish()
    }, number)
    assert(peak(take[near]) > 2 * peak(take[far]), `metronome ${number} isn't on the ${near}`)
  }
})

test("Mute silences the kicks until it's pressed again, even before the first one", async () => {
  for (const parts of [["heard", "muted", "heard"], ["muted", "heard", "muted"]]) {
    const take = await browser.visit("/?table=120", async parts => {
      if (parts[0] === "muted") await studio.click("Mute")
      await studio.flick(1)
      for (const part of parts) {
        await studio.play(1500, part)
        await studio.click("Mute")
      }

      return studio.finish()
    }, parts)
    assert.equal(take.kicks.length, 9)
    expectTicks(take, take.kicks.filter(kick => kick.part === "heard"))
  }
})

test("kicks aren't saved up while the browser forbids sound", async () => {
  const take = await browser.visit("/?table=120", async () => {
    for (const part of ["asleep", "heard", "asleep", "heard"]) {
      studio.allowSound(part === "heard")
      await studio.flick(1)
      await studio.play(1500, part)
    }

    return studio.finish()
  })
  const heard = take.kicks.filter(kick => kick.part === "heard")
  assert.deepEqual([take.kicks.length, heard.length], [12, 6])
  expectTicks(take, heard)
  expectOneEach(take.starts, heard)
})

test("a bell that was struck while muted isn't heard when the sound comes back", async () => {
  const take = await browser.visit("/?table=60", async () => {
    await studio.choose("Voice", "bells")
    await studio.click("Mute")
    await studio.flick(1)
    await studio.play(800, "muted")
    await studio.click("Mute")
    await studio.play(500, "heard")
    return studio.finish()
  })
  assert.deepEqual(take.kicks.map(kick => kick.part), ["muted"])
  expectOneEach(onsets(take), [])
})

test("however and whenever sound is cut off, it comes back with the next kick", async () => {
  const cases = ["clockwork", "marimba", "bells"]
    .flatMap(voice => ["Mute", "the browser"].map(cause => ({ voice, cause })))
  for (const { voice, cause } of cases) {
    const take = await browser.visit("/?table=120", async ({ voice, cause }) => {
      async function turnSound(isOn) {
        if (cause === "Mute") return studio.click("Mute")
        studio.allowSound(isOn)
        await studio.press("The table", "Shift")
      }

      await studio.choose("Voice", voice)
      await studio.flick(1)
      const returns = []
      for (const [on, off] of [[480, 100], [480, 300], [700, 480], [620, 100], [900, 740]]) {
        await studio.play(on)
        await turnSound(false)
        await studio.play(off)
        await turnSound(true)
        returns.push(studio.now())
      }

      await studio.play(600)
      return { ...await studio.finish(), returns }
    }, { voice, cause })
    for (const back of take.returns) {
      const next = take.kicks.find(kick => kick.at > back).at + 40
      const gap = peak(bothEars(take), back, next), tick = peak(bothEars(take), next, next + 40)
      assert(gap < silent, `${voice} peaks at ${gap} with no kick, after ${cause}`)
      assert(tick > clearlyHeard, `${voice}'s first kick peaks at ${tick}, after ${cause}`)
    }
  }
})

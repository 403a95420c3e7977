#!/usr/bin/env node
// Comes Back to the built page from another. Chromium keeps it alive meanwhile, just as it was left.
import assert from "node:assert/strict"
import { after, test } from "node:test"
import { openBrowser } from "./support/chromium.mjs"

// Runs in the page. It waits up to ten seconds for the main button to have this label.
async function mainButton(label) {
  for (let tries = 0; tries < 1000; tries++) {
    const button = document.querySelector(".start")
    if (button?.textContent === label) return button
    await new Promise(resolve => setTimeout(resolve, 10))
  }

  throw new Error(`The main button never read "${label}".`)
}

const browser = await openBrowser(process.env.SITE, String(mainButton))
after(() => browser.close())

test("a table is at rest after Back from another page", async context => {
  await browser.visit("/?table=90%20150", async () => {
    (await mainButton("Start them")).click()
    await mainButton("Scatter")
    window.wasStarted = true
  })
  await browser.visit("/?table=60", () => {})
  const { tempos, wasKept } = await browser.back(async () => {
    await mainButton("Start them")
    const tempos = [...document.querySelectorAll("#stage .tempo")].map(it => it.textContent)
    return { tempos, wasKept: window.wasStarted }
  })
  assert.deepEqual(tempos, ["90", "150"])
  if (!wasKept) context.skip("This Chromium loaded the page afresh.")
})

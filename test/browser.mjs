#!/usr/bin/env node
// Tries the built page on what a page test can't reach: the browser's own menu, and a clipboard that
// refuses.
import assert from "node:assert/strict"
import { after, test } from "node:test"
import { openBrowser } from "./support/chromium.mjs"

// Runs in the page. It sends an event to the control with this label, which it waits up to ten
// seconds for, and gives whether the page let the browser act on it.
async function send(label, Kind, name, fields) {
  for (let tries = 0; tries < 1000; tries++) {
    await new Promise(resolve => setTimeout(resolve, 10))
    const control = document.querySelector(`[aria-label="${label}"]`)
    const event = new Kind(name, { bubbles: true, cancelable: true, ...fields })
    if (control) return control.dispatchEvent(event)
  }

  throw new Error(`Nothing is labeled "${label}".`)
}

const browser = await openBrowser(process.env.SITE, String(send))
after(() => browser.close())

test("a right click opens no menu just while an arrow key holds a piece", async () => {
  const seen = await browser.visit("/?table=[120%20130]", async () => {
    const rightClick = async () => ({
      opensMenu: await send("Flick metronome 1", PointerEvent, "contextmenu", { button: 2 }),
      isHeld: document.querySelector("#board-a .clamp") !== null,
    })

    const seen = [await rightClick()]
    for (const name of ["keydown", "keyup"]) {
      await send("Hold board A", KeyboardEvent, name, { key: "ArrowRight" })
      seen.push(await rightClick())
    }

    return seen
  })

  assert.deepEqual(seen, [
    { opensMenu: true, isHeld: false },
    { opensMenu: false, isHeld: true },
    { opensMenu: true, isHeld: false },
  ])
})

test("if the browser won't copy a link, the address already has the latest change", async () => {
  const { said, table } = await browser.visit("/?table=[120%20130]", async () => {
    const refuse = async () => { throw new DOMException("Refused", "NotAllowedError") }
    Object.assign(navigator.clipboard, { write: refuse, writeText: refuse })
    document.execCommand = () => false
    for (const label of ["Add a board", "Add a metronome", "Copy a link"]) {
      await send(label, PointerEvent, "click")
    }

    const table = new URLSearchParams(location.search).get("table")
    for (let tries = 0; tries < 1000 && !document.querySelector(".toast"); tries++) {
      await new Promise(resolve => setTimeout(resolve, 10))
    }

    return { said: document.querySelector(".toast").textContent, table }
  })

  assert.match(said, /This browser wouldn't copy it\. The link is in the address bar\./)
  assert.equal(table, "[120 130] [130]")
})

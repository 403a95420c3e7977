// Serves the built site on the loopback address, and drives Chromium by its DevTools pipe.
import { spawn } from "node:child_process"
import { EventEmitter, once } from "node:events"
import { existsSync } from "node:fs"
import { mkdtemp, readFile, rm } from "node:fs/promises"
import { createServer } from "node:http"
import { tmpdir } from "node:os"
import { delimiter, extname, join } from "node:path"

const contentTypes = { ".html": "text/html", ".js": "text/javascript", ".mjs": "text/javascript" }

async function serve(folder) {
  const server = createServer(async (request, response) => {
    const { pathname } = new URL(request.url, "http://127.0.0.1")
    const file = join(folder, pathname === "/" ? "index.html" : pathname)
    if (!existsSync(file)) return response.writeHead(404).end()
    response.writeHead(200, { "content-type": contentTypes[extname(file)] ?? "text/plain" })
    response.end(await readFile(file))
  })
  await once(server.listen(0, "127.0.0.1").unref(), "listening")
  return `http://127.0.0.1:${server.address().port}`
}

function findChromium() {
  const onPath = ["chromium", "chromium-browser", "google-chrome"]
    .flatMap(name => process.env.PATH.split(delimiter).map(folder => join(folder, name)))
  const found = process.env.CHROME_PATH ?? onPath.find(existsSync)
  if (!found) throw new Error("Put Chromium on PATH, or pass CHROME_PATH by --script-env.")
  return found
}

// `preload` is a script that runs in each page, before the page's own.
export async function openBrowser(site, preload) {
  const origin = await serve(site)
  const profile = await mkdtemp(join(tmpdir(), "listen-"))
  const flags = ["--headless", "--remote-debugging-pipe", `--user-data-dir=${profile}`]

  // Root can't have Chromium's sandbox.
  if (process.getuid?.() === 0) flags.push("--no-sandbox")
  const chromium = spawn(findChromium(), [...flags, "--disable-background-networking"], {
    stdio: ["ignore", "ignore", "ignore", "pipe", "pipe"],
  })
  const exited = once(chromium, "exit")

  // A reply is emitted under its command's id, and an event under its name.
  const messages = new EventEmitter()
  let unread = "", lastId = 0
  chromium.stdio[4].setEncoding("utf8").on("data", text => {
    const parts = (unread + text).split("\0")
    unread = parts.pop()
    for (const message of parts.map(part => JSON.parse(part))) {
      messages.emit(String(message.id ?? message.method), message)
    }
  })

  async function send(method, params, sessionId) {
    const id = ++lastId
    chromium.stdio[3].write(JSON.stringify({ id, method, params, sessionId }) + "\0")
    const [{ result, error }] = await once(messages, String(id))
    if (error) throw new Error(`${method}: ${error.message}`)
    return result
  }

  const { targetId } = await send("Target.createTarget", { url: "about:blank" })
  const { sessionId } = await send("Target.attachToTarget", { targetId, flatten: true })
  await send("Page.enable", {}, sessionId)
  await send("Page.addScriptToEvaluateOnNewDocument", { source: preload }, sessionId)

  // Calls `steps(argument)` inside the page, and returns what that gives.
  async function run(steps, argument) {
    const expression = `(${steps})(${JSON.stringify(argument)})`
    const { result, exceptionDetails } = await send(
      "Runtime.evaluate",
      { expression, awaitPromise: true, returnByValue: true },
      sessionId,
    )
    if (exceptionDetails) throw new Error(result.description)
    return result.value
  }

  return {
    // Loads a page afresh, and runs the steps there.
    async visit(address, steps, argument) {
      const loaded = once(messages, "Page.loadEventFired")
      await send("Page.navigate", { url: origin + address }, sessionId)
      await loaded
      return run(steps, argument)
    },

    // Goes Back to the page that was visited before this one, and runs the steps there.
    async back(steps) {
      const { currentIndex, entries } = await send("Page.getNavigationHistory", {}, sessionId)
      const arrived = once(messages, "Page.frameNavigated")
      const entryId = entries[currentIndex - 1].id
      await send("Page.navigateToHistoryEntry", { entryId }, sessionId)
      await arrived
      return run(steps)
    },

    async close() {
      send("Browser.close")
      await exited
      await rm(profile, { recursive: true, force: true, maxRetries: 10 })
    },
  }
}

// Serves the built page, and opens it in Chromium, for the scripts to drive.
import { spawn } from "node:child_process"
import { once } from "node:events"
import { mkdtemp, readFile, rm } from "node:fs/promises"
import { createServer } from "node:http"
import { tmpdir } from "node:os"
import { extname, join } from "node:path"
import * as helpers from "./in_page.mjs"

const helpersSource = Object.entries(helpers).map(([name, code]) => `window.${name} = ${code};`).join("")

async function serve(folder, send) {
  const types = {
    ".html": "text/html", ".js": "text/javascript", ".css": "text/css", ".wasm": "application/wasm",
  }
  const server = createServer(async (request, response) => {
    const path = new URL(request.url, "http://localhost").pathname.replace(/\/$/, "/index.html")
    const body = await readFile(join(folder, path)).catch(() => null)
    response.writeHead(body ? 200 : 404, { "content-type": types[extname(path)] ?? "text/plain" })
    send(path, body, response)
  })
  await once(server.listen(0, "127.0.0.1"), "listening")
  return server.unref()
}

// Speaks the DevTools protocol, whose messages each end with a zero byte.
function connect(chromium) {
  const waiting = new Map()
  let lastId = 0, unread = ""
  chromium.stdio[4].setEncoding("utf8").on("data", chunk => {
    unread += chunk
    if (!chunk.includes("\0")) return
    const messages = unread.split("\0")
    unread = messages.pop()
    for (const message of messages.map(text => JSON.parse(text))) {
      waiting.get(message.id ?? message.method)?.(message)
    }
  })

  const next = key => new Promise(done => waiting.set(key, done))
  async function call(method, params, sessionId) {
    chromium.stdio[3].write(JSON.stringify({ id: ++lastId, method, params, sessionId }) + "\0")
    const { result, error } = await next(lastId)
    if (error || result.exceptionDetails) throw new Error(JSON.stringify(error ?? result))
    return result
  }

  return { call, next }
}

// `send` writes each file's body, so a test can give one that's slow, or that hangs.
export async function openBrowser(site, send = (_path, body, response) => response.end(body)) {
  const server = await serve(site, send)
  const profile = await mkdtemp(join(tmpdir(), "bells-"))
  const chromium = spawn(
    process.env.CHROME_PATH ?? process.env.CHROME ?? "chromium",
    ["--headless", "--remote-debugging-pipe", "--disable-background-networking",
      `--user-data-dir=${profile}`, ...process.env.STET_NO_BROWSER_SANDBOX ? ["--no-sandbox"] : []],
    { stdio: ["ignore", "ignore", "ignore", "pipe", "pipe"], timeout: 300_000 },
  )
  const { call, next } = connect(chromium)

  // Opens a tune in a new tab, and waits until it's drawn.
  async function open(tune) {
    const { targetId } = await call("Target.createTarget", { url: "about:blank" })
    const { sessionId } = await call("Target.attachToTarget", { targetId, flatten: true })
    await call("Page.enable", {}, sessionId)
    await call("Page.addScriptToEvaluateOnNewDocument", { source: helpersSource }, sessionId)
    const url = `http://127.0.0.1:${server.address().port}/?tune=${tune}`
    await Promise.all([next("Page.loadEventFired"), call("Page.navigate", { url }, sessionId)])
    const tab = {
      async run(inPage, ...values) {
        const expression = `(${inPage})(...${JSON.stringify(values)})`
        const { result } = await call(
          "Runtime.evaluate", { expression, awaitPromise: true, returnByValue: true }, sessionId)
        return result.value
      },

      // Presses the key at `code`, on a layout where that types `key`.
      async pressKey(key, code, options = {}) {
        const text = [...key].length === 1 && !options.modifiers ? key : undefined
        for (const event of [{ type: "keyDown", text }, { type: "keyUp" }]) {
          await call("Input.dispatchKeyEvent", { key, code, ...event, ...options }, sessionId)
        }
      },

      close: () => call("Target.closeTarget", { targetId }),
    }

    await tab.run(helpers.untilDrawn)
    return tab
  }

  // Calls a function in a tab of its own.
  async function run(tune, inPage, ...values) {
    const tab = await open(tune)
    const result = await tab.run(inPage, ...values)
    await tab.close()
    return result
  }

  return {
    open,
    run,

    async close() {
      server.close()
      call("Browser.close")
      await once(chromium, "exit")
      await rm(profile, { recursive: true, force: true, maxRetries: 5 })
    },
  }
}

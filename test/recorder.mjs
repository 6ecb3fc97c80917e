// Records what the built page plays. It opens the page in Chromium, where AudioContext is replaced
// by one that renders into memory, so the samples don't depend on how fast the machine is.
import { spawn } from "node:child_process"
import { once } from "node:events"
import { mkdtemp, readFile, rm } from "node:fs/promises"
import { createServer } from "node:http"
import { tmpdir } from "node:os"
import { extname, join } from "node:path"

export const sampleRate = 44100

// This runs in the page. Each press has a time on the recording, a button's label, and any real
// seconds to wait afterward, for the page's own timers. With no label, it only waits. The sound
// stands still during a wait, and between presses that have the same time.
async function recordInPage(presses, seconds, sampleRate) {
  const context = new OfflineAudioContext(2, seconds * sampleRate, sampleRate)
  const resume = context.resume.bind(context)
  let isAwake = false
  context.resume = async () => { isAwake = true }
  window.AudioContext = function () { return context }

  const sleep = ms => new Promise(done => setTimeout(done, ms))
  const buttonCalled = label => [...document.querySelectorAll("button, label")]
    .find(button => (button.ariaLabel ?? button.textContent).trim() === label)
  while (!buttonCalled("Perform")) await sleep(20)

  const times = new Set(presses.map(([time]) => time))
  const pauses = new Map([...times].map(time => [time, context.suspend(time)]))
  const rendering = context.startRendering()
  for (const [index, [time, label, linger = 0]] of presses.entries()) {
    await pauses.get(time)

    // A phone may suspend the sound at any time, so each press that plays has to wake it.
    isAwake = false
    if (label && !buttonCalled(label)) throw new Error(`there's no ${label} button`)
    if (label) buttonCalled(label).click()
    await sleep(linger * 1000)
    const plays = label && !["Stop", "Repeat"].includes(label)
    if (plays && !isAwake) throw new Error(`${label} didn't resume the sound`)
    if (presses[index + 1]?.[0] !== time) await resume()
  }

  const buffer = await rendering
  localStorage.clear()
  return Promise.all([0, 1].map(channel => new Promise(done => {
    const reader = new FileReader()
    reader.onload = () => done(reader.result.split(",")[1])
    reader.readAsDataURL(new Blob([buffer.getChannelData(channel)]))
  })))
}

async function serve(folder, send) {
  const types = {
    ".html": "text/html", ".js": "text/javascript", ".css": "text/css", ".wasm": "application/wasm",
  }
  const server = createServer(async (request, response) => {
    const path = new URL(request.url, "http://localhost").pathname.replace(/\/$/, "/index.html")
    const body = await readFile(join(folder, path)).catch(() => null)
    response.writeHead(body ? 200 : 404, { "content-type": types[extname(path)] ?? "text/plain" })
    send(path, body, response)
  })
  await once(server.listen(0, "127.0.0.1"), "listening")
  return server.unref()
}

// Speaks the DevTools protocol, whose messages each end with a zero byte.
function connect(chromium) {
  const waiting = new Map()
  let lastId = 0, unread = ""
  chromium.stdio[4].setEncoding("utf8").on("data", chunk => {
    unread += chunk
    if (!chunk.includes("\0")) return
    const messages = unread.split("\0")
    unread = messages.pop()
    for (const message of messages.map(text => JSON.parse(text))) {
      waiting.get(message.id ?? message.method)?.(message)
    }
  })

  const next = key => new Promise(done => waiting.set(key, done))
  async function call(method, params, sessionId) {
    chromium.stdio[3].write(JSON.stringify({ id: ++lastId, method, params, sessionId }) + "\0")
    const { result, error } = await next(lastId)
    if (error || result.exceptionDetails) throw new Error(JSON.stringify(error ?? result))
    return result
  }

  return { call, next }
}

// `send` writes each file's body, so a test can give one that's slow, or that hangs.
export async function openRecorder(site, send = (_path, body, response) => response.end(body)) {
  const server = await serve(site, send)
  const profile = await mkdtemp(join(tmpdir(), "bells-"))
  const chromium = spawn(
    process.env.CHROME_PATH ?? process.env.CHROME ?? "chromium",
    ["--headless", "--remote-debugging-pipe", "--disable-background-networking",
      `--user-data-dir=${profile}`, ...process.env.STET_NO_BROWSER_SANDBOX ? ["--no-sandbox"] : []],
    { stdio: ["ignore", "ignore", "ignore", "pipe", "pipe"], timeout: 300_000 },
  )
  const { call, next } = connect(chromium)

  // Opens a tune in a new tab.
  async function open(tune) {
    const { targetId } = await call("Target.createTarget", { url: "about:blank" })
    const { sessionId } = await call("Target.attachToTarget", { targetId, flatten: true })
    await call("Page.enable", {}, sessionId)
    const url = `http://127.0.0.1:${server.address().port}/?tune=${tune}`
    await Promise.all([next("Page.loadEventFired"), call("Page.navigate", { url }, sessionId)])
    return {
      async run(inPage, ...values) {
        const expression = `(${inPage})(...${JSON.stringify(values)})`
        const { result } = await call(
          "Runtime.evaluate", { expression, awaitPromise: true, returnByValue: true }, sessionId)
        return result.value
      },

      // Presses the key at `code`, on a layout where that types `key`.
      async press(key, code, options = {}) {
        const text = [...key].length === 1 && !options.modifiers ? key : undefined
        for (const event of [{ type: "keyDown", text }, { type: "keyUp" }]) {
          await call("Input.dispatchKeyEvent", { key, code, ...event, ...options }, sessionId)
        }
      },

      close: () => call("Target.closeTarget", { targetId }),
    }
  }

  // Calls a function in a tab of its own.
  async function run(tune, inPage, ...values) {
    const tab = await open(tune)
    const result = await tab.run(inPage, ...values)
    await tab.close()
    return result
  }

  return {
    open,
    run,

    async record(tune, seconds, presses) {
      const [left, right] = (await run(tune, recordInPage, presses, seconds, sampleRate))
        .map(text => new Float32Array(new Uint8Array(Buffer.from(text, "base64")).buffer))
      return { left, right, both: left.map((sample, at) => (sample + right[at]) / 2) }
    },

    async close() {
      server.close()
      call("Browser.close")
      await once(chromium, "exit")
      await rm(profile, { recursive: true, force: true, maxRetries: 5 })
    },
  }
}

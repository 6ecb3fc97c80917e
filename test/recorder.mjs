// Records what the built page plays. Its AudioContext is replaced by one that renders into memory, so
// the samples don't depend on how fast the machine is.
import { press, sleep } from "./in_page.mjs"

export const sampleRate = 44100

// This runs in the page. Each press has a time on the recording, a button's label, and any real
// seconds to wait afterward, for the page's own timers. With no label, it only waits. The sound
// stands still during a wait, and between presses that have the same time.
async function recordInPage(presses, seconds, sampleRate) {
  const context = new OfflineAudioContext(2, seconds * sampleRate, sampleRate)
  const resume = context.resume.bind(context)
  let isAwake = false
  context.resume = async () => { isAwake = true }
  window.AudioContext = function () { return context }

  const times = new Set(presses.map(([time]) => time))
  const pauses = new Map([...times].map(time => [time, context.suspend(time)]))
  const rendering = context.startRendering()
  for (const [index, [time, label, linger = 0]] of presses.entries()) {
    await pauses.get(time)

    // A phone may suspend the sound at any time, so each press that plays has to wake it.
    isAwake = false
    await (label ? press(label, linger * 1000) : sleep(linger * 1000))
    const plays = label && !["Stop", "Repeat"].includes(label)
    if (plays && !isAwake) throw new Error(`${label} didn't resume the sound`)
    if (presses[index + 1]?.[0] !== time) await resume()
  }

  const buffer = await rendering
  localStorage.clear()
  return Promise.all([0, 1].map(channel => new Promise(done => {
    const reader = new FileReader()
    reader.onload = () => done(reader.result.split(",")[1])
    reader.readAsDataURL(new Blob([buffer.getChannelData(channel)]))
  })))
}

export async function record(browser, tune, seconds, presses) {
  const [left, right] = (await browser.run(tune, recordInPage, presses, seconds, sampleRate))
    .map(text => new Float32Array(new Uint8Array(Buffer.from(text, "base64")).buffer))
  return { left, right, both: left.map((sample, at) => (sample + right[at]) / 2) }
}

// What the scripts that write tunes share.
import { press, sleep } from "./in_page.mjs"

// This runs in the page. It makes a puzzle, and reports what came of it. `longestPause` is how long
// the page ever took to answer a timer during the search. With null for the notes, it goes by what's
// in the form already.
export async function writeInPage(notes, paces, options = {}) {
  const all = selector => [...document.querySelectorAll(selector)]
  let workers = 0
  window.Worker = class extends Worker {
    constructor(url, settings) { super(options.isOffline ? "missing.js" : url, settings); workers++ }
    terminate() { super.terminate(); workers-- }
  }

  if (!all("textarea").length) {
    await press("Tunes")
    await press("Write a tune")
  }

  for (const [index, field] of notes === null ? [] : all("textarea, select").entries()) {
    field.value = [notes, ...paces][index]
    for (const kind of ["input", "change"]) field.dispatchEvent(new Event(kind, { bubbles: true }))
  }

  const start = performance.now()
  await press("Make the puzzle")
  let longestPause = 0
  for (let last = performance.now(); all("dialog .spinner").length; last = performance.now()) {
    if (last - start > options.closeAfter) await press("Close")
    await sleep(10)
    if (all("dialog .spinner").length) longestPause = Math.max(longestPause, performance.now() - last)
  }

  const seconds = (performance.now() - start) / 1000
  if (options.refusesToCopy) {
    navigator.clipboard.writeText = () => Promise.reject(new DOMException("", "NotAllowedError"))
    document.execCommand = () => false
    await press("Copy link")
  }

  // Stet gives a worker a moment to finish before it ends it.
  await sleep(1000)
  localStorage.clear()
  const { value, selectionStart, selectionEnd } = document.activeElement
  return {
    seconds, longestPause, workers,
    address: location.href,
    selected: value?.slice(selectionStart, selectionEnd),
    complaint: all("dialog [role=alert]")[0]?.textContent,
    bells: all(".place").length,
  }
}

// These notes were drawn at random, which makes for a far harder search than a melody does.
export const hardTune = `
  F# G# D C# E G F# C# F F C E G F C# F G E G D# D C F C# D F# C G G C C# F E D E F# F C C G F E
  E G# D# F F# D D# G# F D# G# F D# F# F# F# G# E D# F D D F# G# C# G C C# D# F C E C# C D# C F#
  F D D D# D G G D# D# C# F# C# C# D E G G E F# G# C# D# C E G# G# F# F F# F# D C F# C# F# F G#
  D D# F# F F G F C# C#
`.replace(/\S+/g, "$&4:0.5")

#!/usr/bin/env node
// Writes tunes in the built page, which has a real worker, a real clock and a real clipboard.
import assert from "node:assert/strict"
import { after, test } from "node:test"
import { openBrowser } from "./browser.mjs"
import { press, sleep } from "./in_page.mjs"
import { hardTune, writeInPage } from "./writer.mjs"

const browser = await openBrowser(process.env.SITE)
after(() => browser.close())

const write = (...values) => browser.run("twinkle", writeInPage, ...values)
const longestTune = "C4:0.5 D4:0.5 E4:0.5 F4:0.5 G4:0.5 A4:0.5 B4:0.5 C5:0.5 ".repeat(16)

test("the longest tune is cast", async () => {
  const { bells, address } = await write(longestTune, [2, 2])
  assert.equal(bells, 4)
  assert.match(address, /tune=own-/)
})

test("a search that's too hard leaves the page free, and is stopped after ten seconds", async () => {
  const { complaint, seconds, longestPause, workers } = await write(hardTune, [2, 2])
  assert.equal(complaint, "The search ran out of time. Try a shorter tune.")
  assert(10 <= seconds && seconds < 13, `it took ${seconds} s`)
  assert(longestPause < 1000, `the page froze for ${longestPause} ms`)
  assert.equal(workers, 0)
})

test("closing the form stops the worker", async () => {
  const { workers, address } = await write(hardTune, [2, 2], { closeAfter: 1000 })
  assert.equal(workers, 0)
  assert.match(address, /tune=twinkle/)
})

test("pressing again during a search makes only the later tune", async t => {
  const tab = await browser.open("twinkle")
  t.after(() => tab.close())
  const earlier = tab.run(writeInPage, longestTune, [2, 2])
  await tab.run(async () => { while (!document.querySelector("dialog .spinner")) await sleep(5) })
  await Promise.all([earlier, tab.run(writeInPage, "C4:0.5 D4 E4 F4 C4:2", [1, 1])])
  await sleep(11_000)
  const shown = await tab.run(async () => {
    await press("Tunes")
    const texts = selector => [...document.querySelectorAll(selector)].map(it => it.textContent)
    return { notes: texts(".note").length, bells: texts(".place").length, own: texts("ol.own small") }
  })
  assert.deepEqual(shown, { notes: 5, bells: 2, own: ["2 bells"] })
})

test("a search that can't be loaded says so, and not that there are no bells", async () => {
  const { complaint } = await write("C4:0.5 D4", [1, 1], { isOffline: true })
  assert.equal(complaint, "The search couldn't be loaded. Check your connection, and try again.")
})

test("a link that can't be copied is shown, and selected", async () => {
  const { selected, address } = await write("C4:0.5 D4", [1, 1], { refusesToCopy: true })
  assert.equal(selected, address)
})

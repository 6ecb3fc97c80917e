#!/usr/bin/env node
// Writes tunes in the built page, while the search's files are slow to download or never arrive.
import assert from "node:assert/strict"
import { readdirSync } from "node:fs"
import { describe, test } from "node:test"
import { openBrowser } from "./browser.mjs"
import { hardTune, writeInPage } from "./writer.mjs"

const easyTune = "C4:0.5 D4 E4 F4 C4:2"
const notLoaded = "The search couldn't be loaded. Check your connection, and try again."

// Whatever the page doesn't need in order to open is part of the search.
const parts = readdirSync(`${process.env.SITE}/assets`).filter(name => !name.startsWith("main-"))
assert(parts.length > 0)

// Opens the page in a new browser, where `send` writes each of the search's files.
async function openWith(t, send) {
  const browser = await openBrowser(process.env.SITE, (path, body, response) =>
    parts.some(part => path.endsWith(part)) ? send(path, body, response) : response.end(body))
  t.after(() => browser.close())
  return browser.open("twinkle")
}

const taking = ms => (_path, body, response) => setTimeout(() => response.end(body), ms)

// The first download of that part sends that share of its bytes, and is left open. With none, it
// doesn't even send the headers.
function hangingOnce(part, share, otherwise = taking(0)) {
  let hasHung = false
  return (path, body, response) => {
    if (hasHung || !path.endsWith(part)) return otherwise(path, body, response)
    hasHung = true
    if (share > 0) response.write(body.subarray(0, body.length * share))
  }
}

function assertRefused({ complaint, seconds }, words, expected) {
  assert.equal(complaint, words)
  assert(expected <= seconds && seconds < expected + 3, `it took ${seconds} s`)
}

// They mostly wait, so three run at a time.
describe("the search's download", { concurrency: 3 }, () => {
  for (const part of parts) {
    test(`if ${part} hangs, the tune isn't blamed, and the next press works`, async t => {
      const tab = await openWith(t, hangingOnce(part, 0.5))
      assertRefused(await tab.run(writeInPage, easyTune, [1, 1]), notLoaded, 10)
      assert.equal((await tab.run(writeInPage, null)).bells, 2)
    })

    test(`if ${part} gets no reply at all, the next press works`, async t => {
      const tab = await openWith(t, hangingOnce(part, 0))
      await tab.run(writeInPage, easyTune, [1, 1], { closeAfter: 1000 })
      assert.equal((await tab.run(writeInPage, null)).bells, 2)
    })

    test(`if the form is closed while ${part} hangs, the next press works, even slowly`, async t => {
      const tab = await openWith(t, hangingOnce(part, 0.5, taking(6000)))
      await tab.run(writeInPage, easyTune, [1, 1], { closeAfter: 1000 })
      assert.equal((await tab.run(writeInPage, null)).bells, 2)
    })
  }

  test("one that takes six seconds gives the puzzle at the first press", async t => {
    const tab = await openWith(t, taking(6000))
    assert.equal((await tab.run(writeInPage, easyTune, [1, 1])).bells, 2)
  })

  test("the search has its own ten seconds after that", async t => {
    const tab = await openWith(t, taking(6000))
    const result = await tab.run(writeInPage, hardTune, [2, 2])
    assertRefused(result, "The search ran out of time. Try a shorter tune.", 16)
  })
})

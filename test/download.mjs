#!/usr/bin/env node
// Writes tunes in the built page, while the search's files are slow to download or never arrive.
import assert from "node:assert/strict"
import { test } from "node:test"
import { openRecorder } from "./recorder.mjs"
import { hardTune, writeInPage } from "./writer.mjs"

const easyTune = "C4:0.5 D4 E4 F4 C4:2"
const notLoaded = "The search couldn't be loaded. Check your connection, and try again."

// Opens the page in a new browser, where `send` writes each of the search's files.
async function openWith(t, send) {
  const browser = await openRecorder(process.env.SITE, (path, body, response) =>
    /casting-|worker-/.test(path) ? send(path, body, response) : response.end(body))
  t.after(() => browser.close())
  return browser.open("twinkle")
}

test("a download that hangs halfway isn't blamed on the tune, and the next press works", async t => {
  let hasHung = false
  const tab = await openWith(t, (path, body, response) => {
    if (hasHung || !path.endsWith(".wasm")) return response.end(body)
    hasHung = true
    response.write(body.subarray(0, body.length / 2))
  })

  const { complaint, seconds } = await tab.run(writeInPage, easyTune, [1, 1])
  assert.equal(complaint, notLoaded)
  assert(10 <= seconds && seconds < 13, `it took ${seconds} s`)
  assert.equal((await tab.run(writeInPage, null)).bells, 2)
})

#!/usr/bin/env node
// Measures the sound of the built page's performances, with Repeat on.
import assert from "node:assert/strict"
import { after, test } from "node:test"
import { openBrowser } from "./browser.mjs"
import { expectStrokes, level, timeOf, twinkle } from "./measures.mjs"
import { record } from "./recorder.mjs"

const browser = await openBrowser(process.env.SITE)
after(() => browser.close())

const struckInRounds = (starts, pressedAt) => starts.flatMap(start => twinkle
  .filter(([beats]) => ![2, 3, 14].includes(beats))
  .map(([beats, note]) => [timeOf(start + beats, pressedAt), note]))

test("rounds keep the beat however Repeat is switched, and none follows once it's off", async () => {
  const presses = [[0.5, "Perform"], [3, "Repeat"], [12, "Repeat"], [12, "Repeat"], [28, "Repeat"]]
  expectStrokes(await record(browser, "twinkle", 31, presses), struckInRounds([0, 16, 32], 0.5))
})

test("switched on after the last note has had its length, it waits for Amber and goes on", async () => {
  const presses = [[0.5, "Perform"], [timeOf(0, 0.5) + 9.5, "Repeat"], [26, "Repeat"]]
  expectStrokes(await record(browser, "twinkle", 32, presses), struckInRounds([0, 19, 35], 0.5))
})

test("Stop drops the rounds that are still to come", async () => {
  const presses = [[0.5, "Repeat"], [0.5, "Perform"], [11, "Stop"]]
  const heard = struckInRounds([0, 16], 0.5).slice(0, 13)
  expectStrokes(await record(browser, "twinkle", 21, presses), heard)
})

// It's C4:0.5 G4:1.5 G4:0.5 G4:0.5 at 100 beats a minute, on a rack that misses the long G.
const earlyMiss = "own-a5gxsiduovxgka3eaeaqmpcdaaaegqyehraegryehraeoqybgb3ctp54"

test("a round is damped at the next one's missed note, but only if that's played", async () => {
  const presses = [[0.5, "Repeat"], [0.5, "Perform"], [5.6, "Repeat"]]
  const { both } = await record(browser, earlyMiss, 7, presses)

  // Amber needs a fourth beat to walk back, so rounds begin at 0.9 s and 3.3 s, and a third would
  // have at 5.7 s. The missed note is 0.3 s into each.
  const [silence, ending] = [level(both, 3.9, 4.2), level(both, 6.3, 6.6)]
  const undamped = level((await record(browser, earlyMiss, 5, [[0.5, "Perform"]])).both, 3.9, 4.2)
  assert(silence < undamped / 4, `the silence was ${silence}, against ${undamped}`)
  assert(Math.abs(ending / undamped - 1) < 0.05, `the ending was ${ending}, against ${undamped}`)
})

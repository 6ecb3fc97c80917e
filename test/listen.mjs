#!/usr/bin/env node
// Presses the built page's buttons, and measures the sound that comes out of speaker.stet.
import assert from "node:assert/strict"
import { after, test } from "node:test"
import { openBrowser } from "./browser.mjs"
import { beat, expectStrokes, highsOf, level, strokeTimes, timeOf, twinkle } from "./measures.mjs"
import { record } from "./recorder.mjs"

const browser = await openBrowser(process.env.SITE)
after(() => browser.close())

test("a label sounds its note at once, from its bell's side of the rack", async () => {
  const sound = await record(browser, "twinkle", 6, [[0.5, "Hear Amber's C4"], [4, "Hear Jade's B4"]])
  expectStrokes(sound, [[0.5, "C4"], [4, "B4"]])
  assert(level(sound.left, 0.5, 0.55) > 1.3 * level(sound.right, 0.5, 0.55))
  assert(level(sound.right, 4, 4.05) > 1.3 * level(sound.left, 4, 4.05))
})

test("a bell's edge is brighter than another's center, at the same pitch", async () => {
  const presses = [[0.5, "Hear Amber's E4"], [4, "Hear Jade's E4"]]
  const sound = await record(browser, "auld-lang-syne", 5, presses)
  expectStrokes(sound, [[0.5, "E4"], [4, "E4"]])
  const brightness = time =>
    level(highsOf(sound.both), time, time + 0.1) / level(sound.both, time, time + 0.1)
  assert(brightness(4) > 1.1 * brightness(0.5))
})

test("a turned bell sounds Amber's new note, and then Jade's", async () => {
  const sound = await record(browser, "twinkle", 2, [[0.5, "Turn the C4–E4 bell"]])
  expectStrokes(sound, [[0.5, "E4"], [0.68, "C4"]])
})

test("a performance has the struck notes, and silence at each missed one", async () => {
  // The label starts the speaker's clock, so that the performance's times aren't counted from zero.
  const sound = await record(browser, "twinkle", 13, [[0.5, "Hear Jade's A4"], [2, "Perform"]])
  const missed = [2, 3, 14]
  const struck = twinkle.filter(([beats]) => !missed.includes(beats))
  expectStrokes(sound, [[0.5, "A4"], ...struck.map(([beats, note]) => [timeOf(beats, 2), note])])

  const levelDuring = (from, to) => level(sound.both, timeOf(from, 2), timeOf(to, 2))
  for (const beats of missed) assert(levelDuring(beats + 0.5, beats + 1) < 0.002, `beat ${beats}`)

  // No bell is damped early, and one that's followed by a rest rings on through it.
  for (const [beats] of struck) assert(levelDuring(beats + 0.9, beats + 1) > 0.02, `beat ${beats}`)
  assert(levelDuring(7.5, 8) > 0.01)
})

test("the whole tune has every note", async () => {
  const sound = await record(browser, "twinkle", 11, [[0.5, "Hear the whole tune"]])
  expectStrokes(sound, twinkle.map(([beats, note]) => [timeOf(beats, 0.5), note]))
})

test("Stop fades the bells and drops the rest, but not the next performance", async () => {
  const presses = [[0.5, "Perform"], [1.1, "Stop"], [4, "Perform", 1.5]]
  const sound = await record(browser, "twinkle", 5.5, presses)
  expectStrokes(sound, [[timeOf(0, 0.5), "C4"], [timeOf(0, 4), "C4"], [timeOf(1, 4), "C4"]])
  assert(level(sound.both, 1.4, 1.7) < 0.002 && level(sound.both, 2.5, 4.4) < 0.0001)
})

// The sound stands still while a press lingers, as it does while the person is on another site.
test("a performance that's held up for longer than it lasts can still be stopped", async () => {
  const presses = [[0.5, "Perform"], [2.4, "Hear Jade's B4", 11], [3.5, "Stop"]]
  const sound = await record(browser, "twinkle", 6, presses)
  expectStrokes(sound,
    [[timeOf(0, 0.5), "C4"], [timeOf(1, 0.5), "C4"], [2.4, "B4"], [timeOf(4, 0.5), "A4"]])
})

test("sound that starts late has just the rest of the tune", async () => {
  const sound = await record(browser, "twinkle", 11, [[0.5, "Perform", 4], [0.52, null, 0.5]])

  // The ringers have passed the opening Cs. How much further they are depends on the machine.
  const times = strokeTimes(sound.both)
  assert(4 <= times.length && times.length <= 9, `there were strokes at ${times}`)
  const rest = twinkle.filter(([beats]) => ![2, 3, 14].includes(beats)).slice(-times.length)
  expectStrokes(sound, rest.map(([beats, note]) => [times[0] + (beats - rest[0][0]) * beat, note]))
})

test("a bell that was turned before the sound started isn't heard after Stop", async () => {
  const presses = [[0.5, "Turn the C4–E4 bell"], [0.5, "Perform", 0.2], [0.5, "Stop"]]
  expectStrokes(await record(browser, "twinkle", 2, presses), [])
})

test("whatever was pressed while the sound stood still, a performance has only its own notes", async () => {
  const labels = ["Hear Jade's A4", "Turn the G4–B4 bell", "A4 on beat 5, Jade", "Hear the whole tune"]
  for (const label of labels) {
    const sound = await record(browser, "twinkle", 1.8, [[0.5, label], [0.5, "Perform"]])
    expectStrokes(sound, [[timeOf(0, 0.5), "C4"], [timeOf(1, 0.5), "C4"]])
  }
})

test("the busiest tunes are loud enough, and don't clip", async () => {
  for (const tune of ["minuet", "jesu-joy"]) {
    const { left, right } = await record(browser, tune, 18, [[0.5, "Hear the whole tune"]])
    for (const channel of [left, right]) {
      const peak = channel.reduce((most, sample) => Math.max(most, Math.abs(sample)), 0)
      assert(0.2 < peak && peak < 1, `${tune} peaks at ${peak}`)
    }
  }
})

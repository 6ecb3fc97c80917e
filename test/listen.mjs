#!/usr/bin/env node
// Presses the built page's buttons, and measures the sound that comes out of speaker.stet.
import assert from "node:assert/strict"
import { after, test } from "node:test"
import { openBrowser } from "./browser.mjs"
import { record, sampleRate } from "./recorder.mjs"

const browser = await openBrowser(process.env.SITE)
after(() => browser.close())

// From a table of equal temperament, so that a slip in pitch.stet isn't repeated here.
const hertz = { C4: 261.63, D4: 293.66, E4: 329.63, F4: 349.23, G4: 392, A4: 440, B4: 493.88 }

// Twinkle has 104 beats a minute, and a performance begins 0.4 s after its button is pressed. Each
// note is given with how many beats after the first it comes.
const beat = 60 / 104
const timeOf = (beats, pressedAt) => pressedAt + 0.4 + beats * beat
const twinkle = [
  [0, "C4"], [1, "C4"], [2, "G4"], [3, "G4"], [4, "A4"], [5, "A4"], [6, "G4"],
  [8, "F4"], [9, "F4"], [10, "E4"], [11, "E4"], [12, "D4"], [13, "D4"], [14, "C4"],
]

const between = (samples, from, to) => samples.subarray(from * sampleRate, to * sampleRate)

function level(samples, from, to) {
  const part = between(samples, from, to)
  return Math.sqrt(part.reduce((sum, sample) => sum + sample * sample, 0) / part.length)
}

// The strongest frequency in the quarter of a second after a time, to the nearest five cents.
function frequencyAt(samples, time) {
  const part = between(samples, time, time + 0.25)
    .map((sample, at, all) => sample * Math.sin(Math.PI * at / all.length) ** 2)
  let best = { power: 0 }
  for (let frequency = 100; frequency < 2000; frequency *= 2 ** (5 / 1200)) {
    // This is Goertzel's algorithm.
    const factor = 2 * Math.cos(2 * Math.PI * frequency / sampleRate)
    let last = 0, older = 0
    for (const sample of part) [last, older] = [sample + factor * last - older, last]
    const power = last * last + older * older - factor * last * older
    if (power > best.power) best = { power, frequency }
  }

  return best.frequency
}

// Taking the slope twice leaves little but the high frequencies.
const slope = values => values.map((value, at) => value - (values[at - 1] ?? 0))
const highsOf = samples => slope(slope(samples))

// The mallet's knock is brief and high, so a stroke is where the high frequencies leap.
function strokeTimes(samples) {
  const highs = highsOf(samples), frame = 0.01, times = []
  for (let time = 0; time + frame < samples.length / sampleRate; time += frame) {
    const before = time < 5 * frame ? 0 : level(highs, time - 5 * frame, time - frame)
    const isLeap = level(highs, time, time + frame) > Math.max(1.5 * before, 1e-4)
    if (isLeap && time - (times.at(-1) ?? -1) > 0.1) times.push(time)
  }

  return times
}

// There are just these strokes, each within 25 ms of its time and 15 cents of its note.
function expectStrokes({ both }, expected) {
  const times = strokeTimes(both)
  assert.equal(times.length, expected.length, `there were strokes at ${times}`)
  for (const [index, [time, note]] of expected.entries()) {
    assert(Math.abs(times[index] - time) < 0.025, `${note} came at ${times[index]} s, not ${time} s`)
    const heard = frequencyAt(both, time)
    assert(Math.abs(1200 * Math.log2(heard / hertz[note])) < 15, `${note} was ${heard} Hz`)
  }
}

test("a label sounds its note at once, from its bell's side of the rack", async () => {
  const sound = await record(browser, "twinkle", 6, [[0.5, "Hear Amber's C4"], [4, "Hear Jade's B4"]])
  expectStrokes(sound, [[0.5, "C4"], [4, "B4"]])
  assert(level(sound.left, 0.5, 0.55) > 1.3 * level(sound.right, 0.5, 0.55))
  assert(level(sound.right, 4, 4.05) > 1.3 * level(sound.left, 4, 4.05))
})

test("a bell's edge is brighter than another's center, at the same pitch", async () => {
  const presses = [[0.5, "Hear Amber's E4"], [4, "Hear Jade's E4"]]
  const sound = await record(browser, "auld-lang-syne", 5, presses)
  expectStrokes(sound, [[0.5, "E4"], [4, "E4"]])
  const brightness = time =>
    level(highsOf(sound.both), time, time + 0.1) / level(sound.both, time, time + 0.1)
  assert(brightness(4) > 1.1 * brightness(0.5))
})

test("a turned bell sounds Amber's new note, and then Jade's", async () => {
  const sound = await record(browser, "twinkle", 2, [[0.5, "Turn the C4–E4 bell"]])
  expectStrokes(sound, [[0.5, "E4"], [0.68, "C4"]])
})

test("a performance has the struck notes, and silence at each missed one", async () => {
  // The label starts the speaker's clock, so that the performance's times aren't counted from zero.
  const sound = await record(browser, "twinkle", 13, [[0.5, "Hear Jade's A4"], [2, "Perform"]])
  const missed = [2, 3, 14]
  const struck = twinkle.filter(([beats]) => !missed.includes(beats))
  expectStrokes(sound, [[0.5, "A4"], ...struck.map(([beats, note]) => [timeOf(beats, 2), note])])

  const levelDuring = (from, to) => level(sound.both, timeOf(from, 2), timeOf(to, 2))
  for (const beats of missed) assert(levelDuring(beats + 0.5, beats + 1) < 0.002, `beat ${beats}`)

  // No bell is damped early, and one that's followed by a rest rings on through it.
  for (const [beats] of struck) assert(levelDuring(beats + 0.9, beats + 1) > 0.02, `beat ${beats}`)
  assert(levelDuring(7.5, 8) > 0.01)
})

test("the whole tune has every note", async () => {
  const sound = await record(browser, "twinkle", 11, [[0.5, "Hear the whole tune"]])
  expectStrokes(sound, twinkle.map(([beats, note]) => [timeOf(beats, 0.5), note]))
})

test("Stop fades the bells and drops the rest, but not the next performance", async () => {
  const presses = [[0.5, "Perform"], [1.1, "Stop"], [4, "Perform", 1.5]]
  const sound = await record(browser, "twinkle", 5.5, presses)
  expectStrokes(sound, [[timeOf(0, 0.5), "C4"], [timeOf(0, 4), "C4"], [timeOf(1, 4), "C4"]])
  assert(level(sound.both, 1.4, 1.7) < 0.002 && level(sound.both, 2.5, 4.4) < 0.0001)
})

// The sound stands still while a press lingers, as it does while the person is on another site.
test("a performance that's held up for longer than it lasts can still be stopped", async () => {
  const presses = [[0.5, "Perform"], [2.4, "Hear Jade's B4", 11], [3.5, "Stop"]]
  const sound = await record(browser, "twinkle", 6, presses)
  expectStrokes(sound,
    [[timeOf(0, 0.5), "C4"], [timeOf(1, 0.5), "C4"], [2.4, "B4"], [timeOf(4, 0.5), "A4"]])
})

test("sound that starts late has just the rest of the tune", async () => {
  const sound = await record(browser, "twinkle", 11, [[0.5, "Perform", 4], [0.52, null, 0.5]])

  // The ringers have passed the opening Cs. How much further they are depends on the machine.
  const times = strokeTimes(sound.both)
  assert(4 <= times.length && times.length <= 9, `there were strokes at ${times}`)
  const rest = twinkle.filter(([beats]) => ![2, 3, 14].includes(beats)).slice(-times.length)
  expectStrokes(sound, rest.map(([beats, note]) => [times[0] + (beats - rest[0][0]) * beat, note]))
})

test("a bell that was turned before the sound started isn't heard after Stop", async () => {
  const presses = [[0.5, "Turn the C4–E4 bell"], [0.5, "Perform", 0.2], [0.5, "Stop"]]
  expectStrokes(await record(browser, "twinkle", 2, presses), [])
})

test("whatever was pressed while the sound stood still, a performance has only its own notes", async () => {
  const labels = ["Hear Jade's A4", "Turn the G4–B4 bell", "A4 on beat 5, Jade", "Hear the whole tune"]
  for (const label of labels) {
    const sound = await record(browser, "twinkle", 1.8, [[0.5, label], [0.5, "Perform"]])
    expectStrokes(sound, [[timeOf(0, 0.5), "C4"], [timeOf(1, 0.5), "C4"]])
  }
})

test("the busiest tunes are loud enough, and don't clip", async () => {
  for (const tune of ["minuet", "jesu-joy"]) {
    const { left, right } = await record(browser, tune, 18, [[0.5, "Hear the whole tune"]])
    for (const channel of [left, right]) {
      const peak = channel.reduce((most, sample) => Math.max(most, Math.abs(sample)), 0)
      assert(0.2 < peak && peak < 1, `${tune} peaks at ${peak}`)
    }
  }
})

const struckInRounds = (starts, pressedAt) => starts.flatMap(start => twinkle
  .filter(([beats]) => ![2, 3, 14].includes(beats))
  .map(([beats, note]) => [timeOf(start + beats, pressedAt), note]))

test("rounds keep the beat however Repeat is switched, and none follows once it's off", async () => {
  const presses = [[0.5, "Perform"], [3, "Repeat"], [12, "Repeat"], [12, "Repeat"], [28, "Repeat"]]
  expectStrokes(await record(browser, "twinkle", 31, presses), struckInRounds([0, 16, 32], 0.5))
})

test("switched on after the last note has had its length, it waits for Amber and goes on", async () => {
  const presses = [[0.5, "Perform"], [timeOf(0, 0.5) + 9.5, "Repeat"], [26, "Repeat"]]
  expectStrokes(await record(browser, "twinkle", 32, presses), struckInRounds([0, 19, 35], 0.5))
})

test("Stop drops the rounds that are still to come", async () => {
  const presses = [[0.5, "Repeat"], [0.5, "Perform"], [11, "Stop"]]
  const heard = struckInRounds([0, 16], 0.5).slice(0, 13)
  expectStrokes(await record(browser, "twinkle", 21, presses), heard)
})

// It's C4:0.5 G4:1.5 G4:0.5 G4:0.5 at 100 beats a minute, on a rack that misses the long G.
const earlyMiss = "own-a5gxsiduovxgka3eaeaqmpcdaaaegqyehraegryehraeoqybgb3ctp54"

test("a round is damped at the next one's missed note, but only if that's played", async () => {
  const presses = [[0.5, "Repeat"], [0.5, "Perform"], [5.6, "Repeat"]]
  const { both } = await record(browser, earlyMiss, 7, presses)

  // Amber needs a fourth beat to walk back, so rounds begin at 0.9 s and 3.3 s, and a third would
  // have at 5.7 s. The missed note is 0.3 s into each.
  const [silence, ending] = [level(both, 3.9, 4.2), level(both, 6.3, 6.6)]
  const undamped = level((await record(browser, earlyMiss, 5, [[0.5, "Perform"]])).both, 3.9, 4.2)
  assert(silence < undamped / 4, `the silence was ${silence}, against ${undamped}`)
  assert(Math.abs(ending / undamped - 1) < 0.05, `the ending was ${ending}, against ${undamped}`)
})

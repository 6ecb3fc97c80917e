#!/usr/bin/env node
// Presses real keys in the built page, on keyboard layouts that a page test doesn't have.
import assert from "node:assert/strict"
import { after, test } from "node:test"
import { openRecorder } from "./recorder.mjs"

const browser = await openRecorder(process.env.SITE)
after(() => browser.close())

// This runs in the page. It presses any buttons, and says what the button and the switch then show.
async function lookInPage(...labels) {
  const sleep = ms => new Promise(done => setTimeout(done, ms))
  while (!document.querySelector(".play")) await sleep(20)
  for (const label of labels) {
    [...document.querySelectorAll("button")].find(it => it.textContent.startsWith(label)).click()
    await sleep(100)
  }

  await sleep(100)
  const isOn = document.querySelector("[role=switch]").checked
  return `${document.querySelector(".play").textContent}, ${isOn ? "on" : "off"}`
}

async function openTab(t) {
  const tab = await browser.open("twinkle")
  t.after(() => tab.close())
  await tab.run(lookInPage)
  return tab
}

async function shownAfter(tab, ...keypress) {
  await tab.press(...keypress)
  return tab.run(lookInPage)
}

test("on a Russian layout, the keys in the places of P and R perform and repeat", async t => {
  const tab = await openTab(t)
  assert.equal(await shownAfter(tab, "з", "KeyP"), "Stop, off")
  assert.equal(await shownAfter(tab, "к", "KeyR"), "Stop, on")
  assert.equal(await shownAfter(tab, "з", "KeyP"), "Perform, on")
})

#!/usr/bin/env node
// Presses real keys in the built page, on keyboard layouts that a page test doesn't have.
import assert from "node:assert/strict"
import { after, test } from "node:test"
import { openBrowser } from "./browser.mjs"
import { press, sleep } from "./in_page.mjs"

const browser = await openBrowser(process.env.SITE)
after(() => browser.close())

// This runs in the page. It presses any buttons, and says what the button and the switch then show.
async function lookInPage(...labels) {
  for (const label of labels) await press(label, 100)
  await sleep(100)
  const isOn = document.querySelector("[role=switch]").checked
  return `${document.querySelector(".play").textContent}, ${isOn ? "on" : "off"}`
}

async function openTab(t) {
  const tab = await browser.open("twinkle")
  t.after(() => tab.close())
  return tab
}

async function shownAfter(tab, ...keypress) {
  await tab.pressKey(...keypress)
  return tab.run(lookInPage)
}

// What each layout types where a US keyboard has P, R and L.
const layouts = {
  Russian: "зкд", "Russian with Caps Lock": "ЗКД", Greek: "πρλ", Hebrew: "פרך", Arabic: "حقم",
  Armenian: "պռլ", Georgian: "პრლ", Hindi: "जीत", Thai: "ยพส", Korean: "ㅔㄱㅣ", Japanese: "せすり",
}

for (const [layout, [p, r, l]] of Object.entries(layouts)) {
  test(`on ${layout}, the keys in the places of P and R perform and repeat`, async t => {
    const tab = await openTab(t)
    assert.equal(await shownAfter(tab, l, "KeyL"), "Perform, off")
    assert.equal(await shownAfter(tab, p, "KeyP"), "Stop, off")
    assert.equal(await shownAfter(tab, r, "KeyR"), "Stop, on")
    assert.equal(await shownAfter(tab, p, "KeyP"), "Perform, on")
  })
}

test("a Latin layout goes by the letter, and a key that types no letter does nothing", async t => {
  const tab = await openTab(t)
  for (const key of ["l", "é", "ı", "ğ", "ệ", "µ", ";", "«", "٣", "Dead"]) {
    for (const code of ["KeyP", "KeyR"]) assert.equal(await shownAfter(tab, key, code), "Perform, off")
  }

  // These are Dvorak's.
  assert.equal(await shownAfter(tab, "p", "KeyR"), "Stop, off")
  assert.equal(await shownAfter(tab, "r", "KeyO"), "Stop, on")
})

test("held down, or with Alt, Ctrl, Meta or Shift, they do just what P and R do", async t => {
  const [latin, russian] = [[], []]
  for (const [shown, [p, r]] of [[latin, "pr"], [russian, "зк"]]) {
    const tab = await openTab(t)
    for (const options of [{ autoRepeat: true }, ...[1, 2, 4, 8].map(modifiers => ({ modifiers }))]) {
      shown.push(await shownAfter(tab, p, "KeyP", options), await shownAfter(tab, r, "KeyR", options))
    }
  }

  assert.deepEqual(russian, latin)
})

test("Ctrl+Z undoes on a Russian layout, and with Shift it redoes", async t => {
  const tab = await openTab(t)
  const tally = () => tab.run(() => document.querySelector(".tally b").textContent)
  await tab.run(lookInPage, "Turn the C4–E4 bell")
  await shownAfter(tab, "я", "KeyZ", { modifiers: 2 })
  assert.equal(await tally(), "3 silent")
  await shownAfter(tab, "Я", "KeyZ", { modifiers: 2 + 8 })
  assert.equal(await tally(), "1 silent")
})

test("in a dialog they do nothing, and in a field they type", async t => {
  const tab = await openTab(t)
  for (const button of ["Tunes", "Write a tune"]) {
    await tab.run(lookInPage, button)
    assert.equal(await shownAfter(tab, "з", "KeyP"), "Perform, off")
    assert.equal(await shownAfter(tab, "к", "KeyR"), "Perform, off")
  }

  assert.equal(await tab.run(() => document.activeElement.value), "зк")
})

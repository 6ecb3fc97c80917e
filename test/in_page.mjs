// browser.mjs defines each of these in every tab, so a function that runs in the page can call them.

export const sleep = ms => new Promise(done => setTimeout(done, ms))

// The button or the switch that has this whole name, apart from a count such as "0/12".
export function findButton(name) {
  const nameOf = it => (it.ariaLabel ?? it.textContent).trim().replace(/ \d+\/\d+$/, "")
  return [...document.querySelectorAll("button, label")].find(it => nameOf(it) === name)
}

// Presses it, and gives the page some time to answer.
export async function press(name, ms = 50) {
  const button = findButton(name)
  if (!button) throw new Error(`there's no ${name} button`)
  button.click()
  await sleep(ms)
}

export async function untilDrawn() {
  while (!findButton("Perform")) await sleep(20)
}

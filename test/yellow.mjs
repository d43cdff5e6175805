#!/usr/bin/env node
// Only the word that the button would cover is any shade of yellow.
import assert from "node:assert/strict"
import { withChromium } from "./support/chromium.mjs"
import { drawer } from "./support/drawer.mjs"

// This runs in the page. A word is yellow if its box, or a ring round it, is.
function yellowWords() {
  const isYellow = color => {
    const canvas = new OffscreenCanvas(1, 1).getContext("2d")
    canvas.fillStyle = color
    canvas.fillRect(0, 0, 1, 1)
    const [red, green, blue, alpha] = canvas.getImageData(0, 0, 1, 1).data
    return alpha > 30 && red > 190 && green > 150 && Math.min(red, green) - blue > 20
  }

  return all(".word button, .sample button").filter(word => {
    const { backgroundColor, boxShadow, outlineStyle, outlineColor } = getComputedStyle(word)
    const colors = `${backgroundColor} ${boxShadow} ${outlineStyle === "none" ? "" : outlineColor}`
    return colors.match(/\w+\(.*?\)/g).some(isYellow)
  }).map(word => word.textContent)
}

async function press(tab, key) {
  const windowsVirtualKeyCode = key === "Tab" ? 9 : key.toUpperCase().charCodeAt(0)
  for (const type of ["keyDown", "keyUp"]) {
    await tab.send("Input.dispatchKeyEvent", { type, key, windowsVirtualKeyCode })
  }
}

async function restMouseOn(tab, selector, text) {
  const { x, y, width, height } =
    await tab.run(async (...target) => (await waitFor(...target)).getBoundingClientRect().toJSON(), selector, text)
  await tab.send("Input.dispatchMouseEvent", { type: "mouseMoved", x: x + width / 2, y: y + height / 2 })
}

const nextFrames = (tab, count) => tab.run(async count => { while (count--) await nextFrame() }, count)

async function startMonday(open) {
  const tab = await open({})
  await tab.run(async () => {
    (await waitFor(".primary")).click();
    (await waitFor(".primary", "Go on air")).click()
  })

  return tab
}

async function theWordUnderTheMouseWaitsItsTurn(open) {
  const tab = await startMonday(open)
  const lookOfTilly = () => tab.run(async () => {
    const { backgroundColor, textDecorationLine } = getComputedStyle(await waitFor(".delayed button", "Tilly"))
    return { backgroundColor, textDecorationLine }
  })

  await lookOfTilly()
  await press(tab, "p")
  await nextFrames(tab, 2)
  const unmarked = await lookOfTilly()
  await restMouseOn(tab, ".delayed button", "Tilly")
  await nextFrames(tab, 2)
  assert.notDeepEqual(await lookOfTilly(), unmarked)
  assert.deepEqual(await tab.run(yellowWords), [])

  await press(tab, "p")
  const turned = new Set()
  for (let frame = 0; frame < 33; frame++) {
    await nextFrames(tab, 1)
    for (const word of await tab.run(yellowWords)) turned.add(word)
  }

  assert.deepEqual([...turned], ["glazed", "buns", "Tilly"])
}

// Points at words, tabs among them, covers them and pauses, in a drawn order.
async function justTheButtonsWordIsYellow(open) {
  const tab = await startMonday(open), below = drawer(), seen = new Set()
  for (let step = 0; step < 600; step++) {
    const words = await tab.run(() => all(".delayed button, .aired button").map(word => word.textContent))
    const move = below(12)
    if (move < 4) await press(tab, ["Tab", "Tab", " ", "p"][move])
    else if (move < 7 && words.length > 0) await restMouseOn(tab, ".word button", words[below(words.length)])
    await nextFrames(tab, 1)

    // The button names its word, which is red if it's covered already.
    const expected = await tab.run(() => {
      const word = all(".delayed button").find(word => word.textContent === all(".target")[0].textContent)
      return word?.ariaPressed === "false" ? [word.textContent] : []
    })

    assert.deepEqual(await tab.run(yellowWords), expected)
    for (const word of expected) seen.add(word)
  }

  assert(seen.size >= 5)
}

async function noWordOfTheSoundCheckIsYellow(open) {
  const tab = await open({})
  for (const word of ["water", "begonias", "greenhouse"]) {
    await restMouseOn(tab, ".sample button", word)
    await press(tab, "Tab")
    await nextFrames(tab, 2)
    assert.deepEqual(await tab.run(yellowWords), [])
  }
}

await withChromium(async open => {
  await theWordUnderTheMouseWaitsItsTurn(open)
  await justTheButtonsWordIsYellow(open)
  await noWordOfTheSoundCheckIsYellow(open)
})

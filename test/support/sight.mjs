// Plays whole shows, and looks in every frame for all that README.md promises in sight.
import assert from "node:assert/strict"
import { readFileSync } from "node:fs"
import { withChromium } from "./chromium.mjs"
import { drawer } from "./drawer.mjs"

// This runs in the page, and returns what was wrong, with when it first was.
async function watchShow({ isHeld, tapsEvery, hasApology, fontSize }) {
  (await waitFor(".primary")).click()
  const start = await waitFor(".primary", "Go on air")
  if (hasApology) all(".suspect:not(.fallen) input").at(-1).click()
  await nextFrame()
  start.click()
  const bleep = await waitFor(".bleep")
  if (isHeld) bleep.dispatchEvent(new KeyboardEvent("keydown", { key: " ", bubbles: true }))

  const overlap = (a, b) =>
    Math.min(a.right, b.right) - Math.max(a.left, b.left) > 0.5 &&
    Math.min(a.bottom, b.bottom) - Math.max(a.top, b.top) > 0.5
  const holds = (outer, inner) =>
    inner.left > outer.left - 0.5 && inner.right < outer.right + 0.5 &&
    inner.top > outer.top - 0.5 && inner.bottom < outer.bottom + 0.5

  function isWhole(element, box) {
    for (let outer = element.parentElement; outer; outer = outer.parentElement) {
      const cuts = getComputedStyle(outer).overflowY !== "visible"
      if (cuts && !holds(outer.getBoundingClientRect(), box)) return false
    }

    return element.checkVisibility({ opacityProperty: true, visibilityProperty: true }) &&
      holds(new DOMRect(0, 0, innerWidth, innerHeight), box)
  }

  const promised = ".bleep, .monitor, .monitor p, .note ul, .allowance, .listener, .delayed, .caller"
  const faults = {}
  for (let frame = 0; bleep.isConnected; frame++) {
    if (frame > 1500) throw new Error("the show didn't end")
    if (tapsEvery && frame % tapsEvery === 0) bleep.click()
    const report = fault => faults[fault] ??= frame
    const parts = all(promised).map(element => ({ element, box: element.getBoundingClientRect() }))
    if (all(".bleep, .monitor p, .note ul, .allowance, .listener").length !== 8) report("a part is missing")
    for (const { element, box } of parts) {
      const name = (element.className || element.parentElement.className).replace("plain ", "").split(" ")[0]

      // A call has only to keep off the words, since it rocks as it rings.
      if (!element.matches(".caller") && !isWhole(element, box)) report(`${name} is out of sight`)
      const isApart = other => !other.contains(element) && !element.contains(other)
      if (parts.some(other => overlap(box, other.box) && isApart(other.element))) report(`${name} overlaps`)
    }

    for (const word of all(".delayed")) {
      if (parseFloat(getComputedStyle(word).fontSize) < fontSize * 1.049) report("the words haven't grown")
    }

    await nextFrame()
  }

  return faults
}

// Earlier nights with one bleep each leave a recap, and somebody to apologize to.
const earlierNights = [[35], [129], [41], [133]]

// A show is { fontSize, width, height }, and perhaps a `night` from 0 to 4, `hasApology`, and `isHeld`
// to keep Space down, which brings the calls and detours. Without that, every secret is stamped.
// `tapsEvery` taps the button once in so many frames, which brings other callers.
export async function expectAllInSight(shows) {
  const queue = [...shows], failures = []
  await withChromium(open => Promise.all([1, 2, 3].map(async () => {
    for (let show; (show = queue.shift());) {
      const tab = await open({ ...show, week: { nights: earlierNights.slice(0, show.night ?? 0) } })
      const faults = await tab.run(watchShow, show)
      if (Object.keys(faults).length > 0) failures.push(`${JSON.stringify(show)}: ${JSON.stringify(faults)}`)
      await tab.close()
    }
  })))

  assert(failures.length === 0, `${failures.length} of ${shows.length} shows failed:\n${failures.join("\n")}`)
}

const layouts = readFileSync(new URL("../../site/booth_layouts.css", import.meta.url), "utf8")

// Each width, or each height, at which the booth is rearranged, in rem.
function breakpoints(side) {
  const rems = [...layouts.matchAll(new RegExp(`${side} [<>]=? ([\\d.]+)rem`, "g"))].map(match => Number(match[1]))
  assert(rems.length > 0, `booth_layouts.css has no query on the ${side}`)
  return [...new Set(rems)].sort((a, b) => a - b)
}

// The least size that's promised, and the sizes on each side of a breakpoint, in pixels. The room is
// tightest at one of these.
export function edges(fontSize) {
  const around = (least, rems) =>
    [least, ...rems.flatMap(rem => [0, 1].map(over => Math.floor(rem * fontSize) + over))]
      .filter(size => size >= least)
  return { widths: around(1024, breakpoints("width")), heights: around(540, breakpoints("height")) }
}

// Shows at any font size from 16 to 24. Half of their widths and heights are edges.
export function drawShows(count) {
  const below = drawer()
  const pick = (choices, other) => below(2) ? choices[below(choices.length)] : other
  return Array.from({ length: count }, () => {
    const fontSize = 16 + below(9), night = below(5)
    const { widths, heights } = edges(fontSize)
    const width = pick(widths, 1024 + below(1000)), height = pick(heights, 540 + below(400))
    return { fontSize, width, height, night, hasApology: night > 0, isHeld: below(4) > 0 }
  })
}

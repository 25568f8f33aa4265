#!/usr/bin/env node
// Plays with forced colors, and judges what can be seen by comparing pictures.
import { withChromium } from "./lib/chromium.mjs"

const hints = presses => Array(presses).fill("button.hint")
const word = (meaning, symbol) => `[aria-label^="Cross off ${meaning} for the ${symbol}"]`
const suppose = ".aids button:first-child"
const glossary = [word("adjacent", "Spear"), word("in line", "Ladle")]
const bays = names => names.split(" ").map(name => `#bay-${name}`)

// Between them, these have every symbol, and every state of a bay and of a meaning.
const scenes = {
  "a broken sign": ["/sites/1", ["#bay-C2"]],
  "a hint on the glossary": ["/sites/3", hints(5)],
  "a hint on the ground": ["/sites/1", hints(5)],
  "a hint's sketch": ["/sites/9", hints(11)],
  "a spent sign": ["/sites/1", hints(6)],
  "a gap": [
    "/sites/1",
    [suppose, word("in line", "Spear"), ...bays("A2 B1"), word("adjacent", "Ladle")],
  ],
  "a label": ["/sites/1", [...glossary, ...bays("B2 D2 D3 A4 B4")]],
  "the largest lot": ["/sites/12", []],
  "the museum": ["/museum", []],
}

await Promise.all(["light", "dark"].map(scheme => withChromium(open => tour(open, scheme))))

async function tour(open, scheme) {
  const seen = new Set()
  const isNew = key => !seen.has(key) && seen.add(key)
  for (const [scene, [address, presses]] of Object.entries(scenes)) {
    const tab = await open(address)
    tab.name = `${scene}, in a ${scheme} scheme`
    await tab.emulate(colors(scheme, "active"))
    await tab.click(...presses)
    if (scene === "a broken sign") {
      await expectLegible(tab, await places(tab, ".lot :is([data-symbol], text)", 8))
      await expectFramed(tab, "#bay-C1", "broken", 1)
    } else if (scene === "a hint on the glossary") {
      await expectFramed(tab, "#bay-A3", "cited", 1)
      await expectFramed(tab, ".meaning", "hinted", 3)
    }

    const drawings = await places(tab, ":is([data-symbol], svg text):not(.spent *)")
    await expectLegible(tab, drawings.filter(drawing => isNew(drawing.name)))

    // The classes are read off the page, so one that's added later is tried too.
    for (const place of await places(tab, ".bay, .meaning, .example .seen, .marks button")) {
      for (const state of place.states.filter(state => isNew(`${place.kind} ${state}`))) {
        await expectToShow(tab, scheme, place, state)
      }
    }
  }
}

function colors(scheme, forced) {
  return { "forced-colors": forced, "prefers-color-scheme": scheme }
}

// Each drawing has a contrast of 3 to 1 with the ground that it hides.
async function expectLegible(tab, drawings) {
  for (const drawing of drawings) {
    const ratios = await contrasts(tab, drawing, "hidden")

    // The best tenth leaves out the blurred edges.
    const ratio = ratios[Math.floor(ratios.length / 10)] ?? 1
    expect(tab, ratio >= 3, `${drawing.name} has a contrast of ${ratio.toFixed(1)}`)
  }
}

// The class changes at least a thin frame's worth of pixels by 3 to 1.
async function expectFramed(tab, base, state, count) {
  for (const place of await places(tab, `${base}.${state}`, count)) {
    const pixels = (await contrasts(tab, place, state)).filter(ratio => ratio >= 3).length
    expect(tab, pixels >= 300, `${state} shows in ${pixels} pixels of ${place.name}`)
  }
}

// What a state shows in the ordinary colors, it shows when they're forced, if less of it.
async function expectToShow(tab, scheme, place, state) {
  const pixels = {}
  for (const forced of ["none", "active"]) {
    await tab.emulate(colors(scheme, forced))
    pixels[forced] = (await contrasts(tab, place, state)).filter(ratio => ratio >= 1.5).length
  }

  expect(
    tab,
    pixels.active >= Math.min(pixels.none / 4, 300),
    `${state} shows in ${pixels.active} pixels of ${place.name}, and ordinarily in ${pixels.none}`,
  )
}

// Describes each match. Two of a kind are the same sort of element in the same sort of place.
async function places(tab, selector, count) {
  const found = await tab.run(it => [...document.querySelectorAll(it)].map((element, nth) => {
    const names = node => node?.getAttribute("class") ?? ""
    const kind = `${element.tagName} in ${names(element.closest("[class]:is(section, div, li)"))}`
    const states = [...element.classList].filter(name => !["plain", "bay", "meaning"].includes(name))
    if (element.ariaPressed === "true") states.push("pressed")
    const name = `${kind} (${states.join(" ") || names(element.parentNode)})`
    return { selector: it, nth, kind, states, name }
  }), selector)
  expect(tab, found.length === (count ?? found.length), `${selector} matches ${found.length}`)
  return found
}

// Flips a state of an element, which is a class, "pressed" or "hidden". For each pixel that this
// changes in and just around it, gives the contrast between before and after, highest first.
async function contrasts(tab, { selector, nth }, state) {
  const clip = await tab.run((it, n) => {
    window.tried = document.querySelectorAll(it)[n]
    tried.scrollIntoView({ block: "nearest" })
    const { x, y, width, height } = tried.getBoundingClientRect()
    return { x: x + scrollX - 4, y: y + scrollY - 4, width: width + 8, height: height + 8 }
  }, selector, nth)
  const flip = () => tab.run(it => {
    if (it === "hidden") tried.style.visibility = tried.style.visibility ? "" : "hidden"
    else if (it === "pressed") tried.ariaPressed = tried.ariaPressed !== "true"
    else tried.classList.toggle(it)
  }, state)

  const before = await tab.luminances(clip)
  await flip()
  const after = await tab.luminances(clip)
  await flip()
  return before
    .map((shade, i) => (Math.max(shade, after[i]) + 0.05) / (Math.min(shade, after[i]) + 0.05))
    .filter(ratio => ratio > 1)
    .sort((a, b) => b - a)
}

function expect(tab, isMet, finding) {
  if (isMet) return
  console.log(`FAILED with ${tab.name}: ${finding}`)
  process.exitCode = 1
}

#!/usr/bin/env node
// Plays with forced colors, and judges what can be seen by comparing pictures.
import { withChromium } from "./lib/chromium.mjs"

const hint = "button.hint"

await withChromium(async open => {
  for (const scheme of ["light", "dark"]) {
    const media = { "forced-colors": "active", "prefers-color-scheme": scheme }
    console.log(`In a ${scheme} scheme:`)

    let tab = await open("/sites/1", media)
    await expectLegible(tab, ".lot .glyph, .lot text", 8)
    await tab.click("#bay-C2")
    await expectToShow(tab, "#bay-C1", "broken", 1)

    tab = await open("/sites/3", media)
    await tab.click(...Array(5).fill(hint))
    await expectToShow(tab, "#bay-A3", "cited", 1)
    await expectToShow(tab, ".meaning", "hinted", 3)
  }
})

// At its best, the drawing has a contrast of 3 to 1 with the ground that it hides.
async function expectLegible(tab, selector, count) {
  report(await tab.count(selector) === count, `${selector} matches ${count}`)
  for (let nth = 0; nth < count; nth++) {
    const ratios = await contrasts(tab, selector, nth, (element, isOff) => {
      element.style.visibility = isOff ? "hidden" : ""
    })

    // The best tenth leaves out the blurred edges.
    const ratio = ratios[Math.floor(ratios.length / 10)] ?? 1
    report(ratio >= 3, `${selector} (${nth + 1}) has a contrast of ${ratio.toFixed(1)}`)
  }
}

// Taking the class away changes at least a thin frame's worth of pixels by 3 to 1.
async function expectToShow(tab, base, name, count) {
  const selector = `${base}.${name}`
  report(await tab.count(selector) === count, `${selector} matches ${count}`)
  for (let nth = 0; nth < count; nth++) {
    const ratios = await contrasts(tab, selector, nth, (element, isOff, name) => {
      element.classList.toggle(name, !isOff)
    }, name)
    const pixels = ratios.filter(ratio => ratio >= 3).length
    report(pixels >= 300, `${selector} (${nth + 1}) shows in ${pixels} pixels`)
  }
}

// For each pixel that changes when something is turned off, its contrast with what it was, highest
// first.
async function contrasts(tab, selector, nth, turn, ...values) {
  const apply = isOff =>
    tab.run(`(...rest) => (${turn})(document.querySelector("[data-tried]"), ...rest)`, isOff, ...values)
  await tab.run((it, n) => { document.querySelectorAll(it)[n].dataset.tried = "" }, selector, nth)
  const shown = await tab.luminances("[data-tried]")
  await apply(true)
  const without = await tab.luminances("[data-tried]")
  await apply(false)
  await tab.run(() => { delete document.querySelector("[data-tried]").dataset.tried })
  return shown
    .map((a, i) => (Math.max(a, without[i]) + 0.05) / (Math.min(a, without[i]) + 0.05))
    .filter(ratio => ratio > 1)
    .sort((a, b) => b - a)
}

function report(isMet, finding) {
  console.log(`  ${isMet ? "ok" : "FAILED"}: ${finding}`)
  if (!isMet) process.exitCode = 1
}

#!/usr/bin/env node
// Looks at the page in light and dark contrast themes, which a page test doesn't have.
import assert from "node:assert/strict"
import { until, withTab } from "./support/chromium.mjs"

// Runs in the page. For each text and icon within the selector's matches, it gives the name and
// WCAG's ratio of contrast with what's behind it. Disabled controls are meant to be faint.
function contrasts(selector) {
  const pen = new OffscreenCanvas(1, 1).getContext("2d", { willReadFrequently: true })
  const linear = level => level <= 0.04045 ? level / 12.92 : ((level + 0.055) / 1.055) ** 2.4
  const brightness = colors => {
    for (const color of colors) {
      pen.fillStyle = color
      pen.fillRect(0, 0, 1, 1)
    }

    const [r, g, b] = [...pen.getImageData(0, 0, 1, 1).data].map(level => linear(level / 255))
    return 0.2126 * r + 0.7152 * g + 0.0722 * b + 0.05
  }

  const paper = matchMedia("(prefers-color-scheme: dark)").matches ? "black" : "white"
  const behind = it => it ? [...behind(it.parentElement), getComputedStyle(it).backgroundColor] : [paper]
  const hasText = it => [...it.childNodes].some(node => node.data?.trim())
  return [...document.querySelectorAll(`${selector}, :is(${selector}) *`)]
    .filter(it => it.checkVisibility() && !it.closest(":disabled, .sr-only, .emblems"))
    .filter(it => hasText(it) || it.matches("svg, input, select"))
    .map(it => {
      const [back, ink] = [brightness(behind(it)), brightness([...behind(it), getComputedStyle(it).color])]
      return [it.closest("[aria-label]")?.ariaLabel + ": " + it.textContent, Math.max(ink / back, back / ink)]
    })
}

async function ratios(tab, selector) {
  return (await tab.run(contrasts, selector)).map(([, ratio]) => ratio)
}

async function checkCardAndSound(tab) {
  await tab.visit("/?puzzle=10")
  await tab.press("Puzzle 10 of 15")

  // A card has a name and three stars.
  const [neighbor, current] = ["nav a:nth-child(9)", "nav a[aria-current]"]
  assert.equal(await tab.text(current), "10. Staircase")
  assert.equal((await ratios(tab, current)).length, 4)
  assert.deepEqual(await ratios(tab, current), await ratios(tab, neighbor))

  // A theme may have few colors, so the mark can't be a color alone.
  const edge = card => tab.run(it => document.querySelector(it).clientTop, card)
  assert.ok(await edge(current) >= await edge(neighbor) + 2, "the current card is marked")

  await tab.press("Close")
  for (const sound of ["on", "off"]) {
    const [button, help] = [`[aria-label="Sound"]`, `[aria-label="How to play"]`]
    assert.deepEqual([sound, await ratios(tab, button)], [sound, await ratios(tab, help)])
    await tab.press("Sound")
  }
}

// This goes through every screen, a button at a time. On each, everything has to reach WCAG's
// highest bar, with the mouse away and then over each control that's current, pressed or selected.
async function checkEveryScreen(tab) {
  const faint = new Set()
  async function look() {
    await tab.run(() => Promise.allSettled(document.getAnimations().map(it => it.finished)))
    for (const [name, ratio] of await tab.run(contrasts, "body")) if (ratio < 7) faint.add(name)
  }

  await tab.visit("/?puzzle=1")
  for (const label of [
    "Sound", "Sound", "Hint", "Pop the film between B and C", "Puzzle 1 of 15", "Make your own",
    "Split", "Remove", "Goal", "Air", "More air", "How to play", "Close", "Play",
  ]) {
    await tab.press(label)
    await until("the page was ready", async () => !(await tab.text("main")).includes("…"))
    const controls = await tab.run(() =>
      [...document.querySelectorAll("[aria-current], [aria-pressed], [aria-selected=true]")]
        .map(it => it.getBoundingClientRect().toJSON()))
    for (const { x, y } of [...controls, { x: 0, y: 0 }]) {
      await tab.send("Input.dispatchMouseEvent", { type: "mouseMoved", x: x + 10, y: y + 10 })
      await look()
    }
  }

  assert.deepEqual([...faint], [], "nothing is faint")
}

await withTab([], async tab => {
  for (const scheme of ["light", "dark"]) {
    await tab.emulate({
      "forced-colors": "active",
      "prefers-color-scheme": scheme,
      "prefers-reduced-motion": "reduce",
    })
    await checkEveryScreen(tab)
    await checkCardAndSound(tab)
  }
})

#!/usr/bin/env node
// Plays puzzle 3 with a stylus, which a page test doesn't have.
import assert from "node:assert/strict"
import { until, withTab } from "./support/chromium.mjs"

// The middles of films once the foam has settled, as fractions of the canvas.
const ab = { x: 0.523, y: 0.51 }

const preview = /^A and B would join, with 12 puffs and 6 sides\..* Tap again to pop\.$/

async function open(tab) {
  await tab.emulate({ "prefers-reduced-motion": "reduce" })
  await tab.visit("/?puzzle=3")
}

async function pixelOf(tab, spot) {
  const box = await tab.box("canvas")
  return { x: box.x + spot.x * box.width, y: box.y + spot.y * box.height }
}

async function tapWithStylus(tab, spot) {
  const send = (type, at) =>
    tab.send("Input.dispatchMouseEvent", { type, ...at, pointerType: "pen", button: "left", clickCount: 1 })
  const at = await pixelOf(tab, spot)
  await send("mousePressed", at)
  await send("mouseReleased", at)
  await tab.send("Input.dispatchMouseEvent", { type: "mouseMoved", x: 839, y: 1, pointerType: "pen" })
  await tab.frames()
}

await withTab([], async tab => {
  await open(tab)
  await tapWithStylus(tab, ab)
  assert.equal(await tab.text(".tally dd"), "0")
  assert.match(await tab.text(".message"), preview)

  await tapWithStylus(tab, ab)
  assert.equal(await tab.text(".tally dd"), "1")
  const outcome = "B joined A, and 6 puffs leaked."
  await until("the turn was told", async () => await tab.text(".message") === outcome)
})

#!/usr/bin/env node
// Plays puzzle 3 with a stylus, which a page test doesn't have.
import assert from "node:assert/strict"
import { until, withTab } from "./support/chromium.mjs"

// The middles of two films once the foam has settled, as fractions of the canvas.
const spots = { AB: { x: 0.523, y: 0.51 }, AD: { x: 0.748, y: 0.416 }, nothing: { x: 0.9, y: 0.05 } }

async function open(tab) {
  await tab.emulate({ "prefers-reduced-motion": "reduce" })
  await tab.visit("/?puzzle=3")
}

async function pixelOf(tab, name) {
  const box = await tab.box("canvas")
  return { x: box.x + spots[name].x * box.width, y: box.y + spots[name].y * box.height }
}

const finger = async (tab, at) => {
  await tab.send("Input.dispatchTouchEvent", { type: "touchStart", touchPoints: [at] })
  await tab.send("Input.dispatchTouchEvent", { type: "touchEnd", touchPoints: [] })
}

// It may hover on its way in and slide while it's down, and afterward it's lifted out of the canvas.
const stylus = ({ hovers = false, slide = 0, pointerType = "pen" }) => async (tab, at) => {
  const send = (type, where, button) =>
    tab.send("Input.dispatchMouseEvent", { type, ...where, button, pointerType, clickCount: 1 })
  const end = { x: at.x + slide, y: at.y }
  if (hovers) await send("mouseMoved", at, "none")
  await send("mousePressed", at, "left")
  if (slide) await send("mouseMoved", end, "left")
  await send("mouseReleased", end, "left")
  await tab.frames()
  if (hovers) await send("mouseMoved", await pixelOf(tab, "AD"), "none")
  await send("mouseMoved", { x: 839, y: 1 }, "none")

  // After each layout, Chromium has a mouse enter or leave whatever is under the stylus.
  await tab.run(() => { document.querySelector("h1").firstChild.data += " " })
}

const styluses = [{}, { hovers: true }, { slide: 2 }, { hovers: true, slide: 2 }]

// The count of pops and the message after each tap.
async function tapOut(tab, tap, names) {
  const seen = []
  for (const name of names) {
    await tap(tab, await pixelOf(tab, name))
    await tab.frames()
    await until("the turn ended", async () => !(await tab.text(".message")).includes("…"))
    seen.push([await tab.text(".tally dd"), await tab.text(".message")])
  }

  return seen
}

await withTab([], async tab => {
  for (const habits of styluses) {
    await open(tab)
    const [first, second] = await tapOut(tab, stylus(habits), ["AB", "AB"])
    assert.equal(first[0], "0")
    assert.match(first[1], /^A and B would join, with 12 puffs and 6 sides\..* Tap again to pop\.$/)
    assert.deepEqual(second, ["1", "B joined A, and 6 puffs leaked."])
  }

  // Whatever is tapped, a stylus does just what a finger does.
  const tour = ["AB", "AD", "AB", "nothing", "AB", "AD", "AD"]
  await open(tab)
  const byFinger = await tapOut(tab, finger, tour)
  assert.equal(byFinger.map(([pops]) => pops).join(""), "0000001")
  for (const habits of styluses) {
    await open(tab)
    assert.deepEqual([habits, await tapOut(tab, stylus(habits), tour)], [habits, byFinger])
  }

  // A mouse that's picked up after a stylus still pops at its first click.
  await open(tab)
  await tapOut(tab, stylus({}), ["AD"])
  assert.equal((await tapOut(tab, stylus({ pointerType: "mouse" }), ["AB"]))[0][0], "1")

  // In the workshop, one tap is enough.
  await open(tab)
  for (const label of ["Puzzle 3 of 15", "Make your own", "Split"]) await tab.press(label)
  await stylus({})(tab, await pixelOf(tab, "AB"))
  assert.match(await tab.text(".tip"), /^The split begins at the film between A and B\./)
})

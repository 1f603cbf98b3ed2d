#!/usr/bin/env node
// Restarts the browser's graphics process, as a driver's reset would, which wipes the canvas.
import assert from "node:assert/strict"
import { until, withTab } from "./support/chromium.mjs"

// A canvas is lost only if it's accelerated. These accelerate it in software, and keep it so.
const flags = [
  "--use-gl=angle",
  "--use-angle=swiftshader",
  "--enable-unsafe-swiftshader",
  "--ignore-gpu-blocklist",
  "--enable-gpu-rasterization",
  "--disable-gpu-process-crash-limit",
]

// The page's words and the canvas's pixels. Those are read from a screenshot, since asking the
// canvas for them can end its acceleration.
async function whatShows(tab) {
  const clip = { ...await tab.box("canvas"), scale: 1 }
  return await tab.text("main") + (await tab.send("Page.captureScreenshot", { clip })).data
}

async function comeToRest(tab) {
  await until("the page came to rest", async () => {
    const before = await whatShows(tab)
    await tab.frames(30)
    return !before.includes("…") && await whatShows(tab) === before
  }, 120_000)
}

async function restartGraphics(tab) {
  await tab.run(() => {
    window.isRestored = false
    document.querySelector("canvas").oncontextrestored = () => { window.isRestored = true }
  })
  await tab.sendToBrowser("Browser.crashGpuProcess")
  await until("the canvas was restored", () => tab.run(() => window.isRestored))
}

// Each case goes on from the one before.
const cases = {
  "a game, after a pop": async tab => {
    await tab.visit("/?puzzle=3")
    await tab.press("Pop the film between A and B")
  },
  "the same canvas, a second time": async tab => assert.equal(await tab.text(".tally dd"), "1"),
  "a game with a hint": async tab => {
    await tab.press("Undo")
    await tab.press("Hint")
  },
  "a game with a preview": tab => tab.send("Input.dispatchKeyEvent", { type: "keyDown", key: "n" }),
  "a draft in the workshop": async tab => {
    await tab.press("Puzzle 3 of 15")
    await tab.press("Make your own")
    await tab.press("More air")
  },
  "a made puzzle, with less motion": async tab => {
    await tab.emulate({ "prefers-reduced-motion": "reduce" })
    await tab.press("Play")
  },
}

await withTab(flags, async tab => {
  const changed = []
  for (const [name, steps] of Object.entries(cases)) {
    await steps(tab)
    await comeToRest(tab)
    const before = await whatShows(tab)
    await restartGraphics(tab)
    await tab.frames()
    if (await whatShows(tab) !== before) changed.push(name)
  }

  assert.deepEqual(changed, [], "a few frames after a restart, the page looks just as it did")
})

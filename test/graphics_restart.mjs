#!/usr/bin/env node
// Restarts the browser's graphics process, as a driver's reset would, which wipes the canvas.
import assert from "node:assert/strict"
import { until, withTab } from "./support/chromium.mjs"

// A canvas is lost only if it's accelerated, which these have done in software.
const flags = [
  "--use-gl=angle",
  "--use-angle=swiftshader",
  "--enable-unsafe-swiftshader",
  "--ignore-gpu-blocklist",
  "--enable-gpu-rasterization",
]

// It's read from a screenshot, since reading a canvas's own pixels can end its acceleration.
async function picture(tab) {
  return (await tab.send("Page.captureScreenshot")).data
}

async function comeToRest(tab) {
  await until("the page came to rest", async () => {
    const [before, words] = [await picture(tab), await tab.text("main")]
    await tab.frames(30)
    return !words.includes("…") && await picture(tab) === before
  }, 120_000)
}

async function restartGraphics(tab) {
  await tab.run(() => {
    window.isRestored = false
    document.querySelector("canvas").oncontextrestored = () => { window.isRestored = true }
  })
  await tab.sendToBrowser("Browser.crashGpuProcess")
  await until("the canvas was restored", () => tab.run(() => window.isRestored))
}

await withTab(flags, async tab => {
  await tab.visit("/?puzzle=3")
  await tab.press("Pop the film between A and B")
  await comeToRest(tab)
  const before = await picture(tab)
  await restartGraphics(tab)
  await tab.frames()
  assert.ok(await picture(tab) === before, "the same foam is shown after a pop")
  assert.equal(await tab.text(".tally dd"), "1")
})

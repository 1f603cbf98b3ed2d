#!/usr/bin/env node
// Leaves the site while a click on Play is waiting, and comes back to the very same page, which the
// browser has kept. A page test would load it afresh.
import assert from "node:assert/strict"
import { until, withTab } from "./support/chromium.mjs"

await withTab([], async tab => {
  const hasPar = async () => (await tab.text("main")).includes("Par is 1.")
  await tab.emulate({ "prefers-reduced-motion": "reduce" })
  await tab.visit("/?draft=x.4.any.any.A9_BCDEF-B6_wCAF-C8_wDAB-D5_wEAC-E7_wFAD-F6_wBAE")
  await until("the draft had a par", hasPar)

  // The page thinks at each frame, so it gets none until it's back.
  await tab.run(() => new Promise(resolve => {
    const request = window.requestAnimationFrame
    window.requestAnimationFrame = step => addEventListener("pageshow", () => {
      window.requestAnimationFrame = request
      window.wasKept = true
      request(step)
    })
    request(resolve)
    document.querySelector("#puffs").select()
  }))
  await tab.send("Input.insertText", { text: "12" })
  const { x, y } = await tab.box(".buttons .primary")
  for (const type of ["mousePressed", "mouseReleased"]) {
    await tab.send("Input.dispatchMouseEvent", { type, x: x + 20, y: y + 20, button: "left", clickCount: 1 })
  }

  assert.equal(await tab.text(".verdict"), "Thinking…")
  await tab.send("Page.navigate", { url: `${tab.origin}/icon.svg` })
  await tab.run(() => { setTimeout(() => history.back(), 200) })

  // There's no page to ask in the middle of the move.
  await until("the same page came back", () => tab.run(() => window.wasKept).catch(() => false))
  await tab.frames(30)
  assert.match(await tab.run(() => location.search), /^\?draft=x\.4\.any\.any\.A12_/)
  assert.ok(await hasPar())
})

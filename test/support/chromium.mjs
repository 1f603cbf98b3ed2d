// Drives the built page in Chromium, for what a page test can't do. `stet test --scripts` gives a
// script the site's folder in SITE. To run just one: stet build && SITE=site/tmp/site test/NAME
import { spawn } from "node:child_process"
import { once } from "node:events"
import { mkdtemp, readFile, rm } from "node:fs/promises"
import { createServer } from "node:http"
import { tmpdir } from "node:os"
import { extname, join } from "node:path"
import { setTimeout as sleep } from "node:timers/promises"

const types = { ".html": "text/html", ".js": "text/javascript", ".svg": "image/svg+xml" }

// Calls `steps` with a tab, and closes everything afterward.
export async function withTab(flags, steps) {
  const server = createServer(serve).listen(0, "127.0.0.1")
  await once(server, "listening")
  const profile = await mkdtemp(join(tmpdir(), "foam-"))
  const sandbox = process.env.STET_NO_BROWSER_SANDBOX === "1" ? ["--no-sandbox"] : []
  const chromium = spawn(
    process.env.CHROME_PATH ?? "chromium",
    ["--headless", "--remote-debugging-pipe", `--user-data-dir=${profile}`, ...sandbox, ...flags],
    { stdio: ["ignore", "ignore", "ignore", "pipe", "pipe"] },
  )
  const [send, exit] = [connect(chromium), once(chromium, "exit")]

  try {
    const { targetId } = await send("Target.createTarget", { url: "about:blank" })
    const { sessionId } = await send("Target.attachToTarget", { targetId, flatten: true })
    const tab = new Tab(send, sessionId, `http://127.0.0.1:${server.address().port}`)
    const size = { width: 840, height: 560, deviceScaleFactor: 1, mobile: false }
    await tab.send("Emulation.setDeviceMetricsOverride", size)
    await steps(tab)
  } finally {
    send("Browser.close")
    await exit
    server.close()
    await rm(profile, { recursive: true, maxRetries: 10 })
  }
}

async function serve(request, response) {
  const { pathname } = new URL(request.url, "http://site")
  const file = join(process.env.SITE, pathname === "/" ? "index.html" : pathname)
  const body = await readFile(file).catch(() => null)
  response.writeHead(body ? 200 : 404, { "content-type": types[extname(file)] ?? "text/plain" })
  response.end(body)
}

// The DevTools protocol's messages are JSON, each ended by a zero byte.
function connect(chromium) {
  const waiting = new Map()
  let unread = ""
  chromium.stdio[4].setEncoding("utf8").on("data", text => {
    const messages = (unread + text).split("\0")
    unread = messages.pop()
    for (const reply of messages.map(it => JSON.parse(it))) waiting.get(reply.id)?.(reply)
  })

  return (method, params = {}, sessionId) => new Promise((resolve, reject) => {
    const id = waiting.size + 1
    waiting.set(id, ({ result, error }) => error ? reject(new Error(error.message)) : resolve(result))
    chromium.stdio[3].write(`${JSON.stringify({ id, method, params, sessionId })}\0`)
  })
}

// Waits until `condition` is true, and fails with `what` if it isn't in time.
export async function until(what, condition, limit = 30_000) {
  const deadline = Date.now() + limit
  while (!await condition()) {
    if (Date.now() > deadline) throw new Error(`it never happened that ${what}`)
    await sleep(25)
  }
}

class Tab {
  constructor(send, session, origin) {
    this.sendToBrowser = send
    this.send = (method, params) => send(method, params, session)
    this.origin = origin
  }

  // Calls a function in the page, which can't see the script's variables.
  async run(code, ...values) {
    const expression = `(${code})(...${JSON.stringify(values)})`
    const { result, exceptionDetails } =
      await this.send("Runtime.evaluate", { expression, awaitPromise: true, returnByValue: true })
    if (exceptionDetails) throw new Error(exceptionDetails.exception.description)
    return result.value
  }

  // `features` are media features, such as { "prefers-reduced-motion": "reduce" }.
  emulate(features) {
    const list = Object.entries(features).map(([name, value]) => ({ name, value }))
    return this.send("Emulation.setEmulatedMedia", { features: list })
  }

  async visit(address) {
    await this.send("Page.navigate", { url: this.origin + address })
    await until("the page opened", () => this.run(() => !!document.querySelector("canvas")))
    await this.frames()
  }

  // Lets the page draw.
  frames(count = 4) {
    return this.run(async left => { while (left--) await new Promise(requestAnimationFrame) }, count)
  }

  text(selector) {
    return this.run(it => document.querySelector(it).textContent, selector)
  }

  box(selector) {
    return this.run(it => document.querySelector(it).getBoundingClientRect().toJSON(), selector)
  }

  // Presses the button that has this label, as a screen reader would.
  async press(label) {
    await this.run(it => {
      const buttons = [...document.querySelectorAll("button")]
      buttons.find(button => (button.ariaLabel ?? button.textContent) === it).click()
    }, label)
    await this.frames()
  }
}

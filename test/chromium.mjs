// Drives the built page in a real Chromium, for what a page test can't do: keep a pinch's zoom, and
// crash the GPU process. It speaks the DevTools protocol over a pipe.
import { spawn } from "node:child_process"
import { once } from "node:events"
import { mkdtemp, readFile, rm } from "node:fs/promises"
import { createServer } from "node:http"
import { tmpdir } from "node:os"
import { extname, join } from "node:path"
import { setTimeout as sleep } from "node:timers/promises"

const contentTypes = { ".html": "text/html", ".js": "text/javascript", ".css": "text/css" }

async function serveSite() {
  const server = createServer(async (request, response) => {
    const path = new URL(request.url, "http://site").pathname.replace(/\/$/, "/index.html")
    const body = await readFile(join(process.env.SITE, path)).catch(() => undefined)
    response.writeHead(body ? 200 : 404, { "content-type": contentTypes[extname(path)] ?? "" })
    response.end(body)
  })

  await once(server.listen(0, "127.0.0.1"), "listening")
  return server
}

// Returns a function that sends a command, and waits for its result.
function connect(browser) {
  const waiting = new Map()
  let lastId = 0, unread = ""
  browser.stdio[4].setEncoding("utf8").on("data", text => {
    const messages = (unread + text).split("\0")
    unread = messages.pop()
    for (const message of messages.map(it => JSON.parse(it))) waiting.get(message.id)?.(message)
  })

  return (method, params, sessionId) => new Promise((resolve, reject) => {
    waiting.set(++lastId, ({ result, error }) => {
      if (error) reject(new Error(`${method}: ${error.message}`))
      else resolve(result)
    })

    browser.stdio[3].write(JSON.stringify({ id: lastId, method, params, sessionId }) + "\0")
  })
}

// Runs `steps` on a phone that has just opened chimney 1, and then closes its browser.
export async function onPhone({ width, height, flags = [] }, steps) {
  const server = await serveSite()
  const profile = await mkdtemp(join(tmpdir(), "vent-"))

  // Root can't have Chromium's sandbox. The browser opens only this project's own page.
  const sandbox = process.getuid() == 0 ? ["--no-sandbox"] : []
  const browser = spawn(
    process.env.CHROME_PATH ?? "chromium",
    ["--headless", "--remote-debugging-pipe", `--user-data-dir=${profile}`, ...sandbox, ...flags],
    { stdio: ["ignore", "ignore", "ignore", "pipe", "pipe"] },
  )

  const closed = once(browser, "close")
  try {
    const send = connect(browser)
    const { targetId } = await send("Target.createTarget", { url: "about:blank" })
    const { sessionId } = await send("Target.attachToTarget", { targetId, flatten: true })
    const tab = new Tab((method, params) => send(method, params, sessionId))
    await tab.send("Emulation.setTouchEmulationEnabled", { enabled: true, maxTouchPoints: 5 })
    await tab.resize(width, height)
    await tab.send("Page.navigate", { url: `http://127.0.0.1:${server.address().port}/?chimney=1` })
    await until("the page is drawn", () => tab.run(() => {
      return document.querySelector("canvas")?.width == innerWidth
    }))

    await tab.frames(2)
    await steps(tab)
  } finally {
    browser.kill()
    await closed
    server.close()
    await rm(profile, { recursive: true, force: true, maxRetries: 10 })
  }
}

// Waits until `condition` holds, since the page runs in real time and the machine may be busy.
export async function until(what, condition) {
  const deadline = Date.now() + 30_000
  while (!(await condition())) {
    if (Date.now() > deadline) throw new Error(`It never came true that ${what}.`)
    await sleep(50)
  }
}

class Tab {
  constructor(send) { this.send = send }

  // Calls `code` in the page.
  async run(code, ...values) {
    const { result, exceptionDetails } = await this.send("Runtime.evaluate", {
      expression: `(${code})(...${JSON.stringify(values)})`, returnByValue: true, awaitPromise: true,
    })

    if (exceptionDetails) throw new Error(exceptionDetails.exception.description)
    return result.value
  }

  has(selector) { return this.run(it => document.querySelector(it) != null, selector) }

  async frames(count) {
    for (let i = 0; i < count; i++) await this.run(() => new Promise(requestAnimationFrame))
  }

  async resize(width, height) {
    await this.send("Emulation.setDeviceMetricsOverride", {
      width, height, deviceScaleFactor: 1, mobile: true,
    })

    await this.frames(2)
  }

  // Where an element is on the screen, however the page is zoomed.
  box(selector) {
    return this.run(it => {
      const { x, y, width, height } = document.querySelector(it).getBoundingClientRect()
      const { offsetLeft, offsetTop, scale } = visualViewport
      return {
        x: (x - offsetLeft) * scale, y: (y - offsetTop) * scale,
        width: width * scale, height: height * scale,
      }
    }, selector)
  }

  // `points` are the fingers' places on the screen. With none, "touchEnd" lifts them all.
  async touch(type, ...points) {
    const zoom = await this.zoom()  // The protocol counts in the page's pixels.
    const touchPoints = points.map(({ x, y }, id) => ({ id, x: x / zoom, y: y / zoom }))
    await this.send("Input.dispatchTouchEvent", { type, touchPoints })
  }

  async middleOf(selector) {
    const { x, y, width, height } = await this.box(selector)
    return { x: x + width / 2, y: y + height / 2 }
  }

  async tap(selector) {
    await this.touch("touchStart", await this.middleOf(selector))
    await this.touch("touchEnd")
  }

  // Moves fingers in straight lines, and lets the page come to rest before they lift.
  async slide(starts, ends) {
    await this.touch("touchStart", ...starts)
    for (let step = 1; step <= 4; step++) {
      const along = (from, to) => from + (to - from) * step / 4
      await this.touch("touchMove", ...starts.map(({ x, y }, i) => {
        return { x: along(x, ends[i].x), y: along(y, ends[i].y) }
      }))

      await this.frames(1)
    }

    await sleep(150)
    await this.touch("touchEnd")
    await this.frames(2)
  }

  // Puts two fingers side by side around a point, and changes the gap between them.
  pinch({ x, y }, from, to) {
    const pair = gap => [{ x: x - gap / 2, y }, { x: x + gap / 2, y }]
    return this.slide(pair(from), pair(to))
  }

  zoom() { return this.run(() => visualViewport.scale) }

  async startClimbing() {
    await this.tap("button.primary")
    await until("the climb starts", () => this.has(".stick"))
  }

  async pause() {
    await this.tap("[aria-label=Pause]")
    await until("the climb is paused", () => this.has("dialog"))
    await this.frames(2)
  }
}

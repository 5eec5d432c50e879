// Drives the built site in a real Chromium, for what a page test can't do: killing the browser, and
// crashing its graphics. Timers run in real time, but frames only come when a script asks for them.
import { spawn } from "node:child_process"
import { once } from "node:events"
import { mkdtempSync, readFileSync, rmSync } from "node:fs"
import { createServer } from "node:http"
import { tmpdir } from "node:os"
import { extname, join } from "node:path"
import { setTimeout as sleep } from "node:timers/promises"

export { sleep }

const types = { ".html": "text/html", ".js": "text/javascript", ".css": "text/css" }

function serve(request, response) {
  const { pathname } = new URL(request.url, "http://site")
  const file = join(process.env.SITE, pathname === "/" ? "index.html" : pathname)
  try {
    const body = readFileSync(file)
    response.writeHead(200, { "content-type": types[extname(file)] ?? "image/svg+xml" }).end(body)
  } catch {
    response.writeHead(404).end()
  }
}

// This runs in the page, and gives it ten frames for each second that's played.
function takeOverFrames() {
  const waiting = new Map()
  let now = 0, count = 0
  window.requestAnimationFrame = callback => (waiting.set(++count, callback), count)
  window.cancelAnimationFrame = id => waiting.delete(id)
  window.playFrames = async (frames, milliseconds) => {
    for (let frame = 0; frame < frames; frame++) {
      now += milliseconds
      const due = [...waiting.values()]
      waiting.clear()
      for (const callback of due) callback(now)
      await scheduler.postTask(() => {})
    }
  }
}

class Browser {
  constructor(address, profile) {
    Object.assign(this, { address, profile, calls: new Map(), count: 0 })
  }

  // Starts the browser on the same profile as before, with no page yet.
  start() {
    const flags = ["--headless", "--no-sandbox", "--remote-debugging-pipe", "--no-first-run"]
    this.process = spawn(
      process.env.CHROME_PATH ?? process.env.CHROME ?? "chromium",
      [...flags, "--disable-background-networking", `--user-data-dir=${this.profile}`],
      { stdio: ["ignore", "ignore", "ignore", "pipe", "pipe"], detached: true },
    )

    let unread = ""
    this.process.stdio[4].setEncoding("utf8").on("error", () => {}).on("data", chunk => {
      const messages = (unread + chunk).split("\0")
      unread = messages.pop()
      for (const message of messages.map(JSON.parse)) this.calls.get(message.id)?.(message)
    })
  }

  async kill() {
    const running = this.process
    if (!running) return
    this.process = undefined
    process.kill(-running.pid, "SIGKILL")
    await once(running, "exit")
  }

  async send(method, params = {}, sessionId) {
    const id = ++this.count
    this.process.stdio[3].write(JSON.stringify({ id, method, params, sessionId }) + "\0")
    const { result, error } = await new Promise(resolve => this.calls.set(id, resolve))
    if (error) throw new Error(`${method}: ${error.message}`)
    return result
  }

  // `prepare` is a script that runs before the page's own.
  async open({ width = 400, height = 600, prepare = "" } = {}) {
    const { targetId } = await this.send("Target.createTarget", { url: "about:blank" })
    const { sessionId } = await this.send("Target.attachToTarget", { targetId, flatten: true })
    const tab = new Tab((method, params) => this.send(method, params, sessionId))
    await tab.send("Page.enable")
    await tab.send("Page.addScriptToEvaluateOnNewDocument", {
      source: `(${takeOverFrames})(); ${prepare}`,
    })

    await tab.resize(width, height)
    await tab.send("Page.navigate", { url: this.address })
    await until("the page opens", () => tab.text("h1"))
    return tab
  }
}

class Tab {
  constructor(send) {
    this.send = send
  }

  async run(expression) {
    const options = { expression, awaitPromise: true, returnByValue: true }
    const { result, exceptionDetails } = await this.send("Runtime.evaluate", options)
    if (exceptionDetails) throw new Error(`${expression}: ${result.description}`)
    return result.value
  }

  text(selector) {
    return this.run(`document.querySelector(${JSON.stringify(selector)})?.textContent ?? ""`)
  }

  async shows(selector, words) {
    let seen
    await until(
      () => `${selector} shows "${words}", and not "${seen}"`,
      async () => (seen = await this.text(selector)) === words,
    )
  }

  async click(selector) {
    const { x, y } = await this.run(`(({ x, y, width, height }) => (
      { x: x + width / 2, y: y + height / 2 }
    ))(document.querySelector(${JSON.stringify(selector)}).getBoundingClientRect())`)

    for (const type of ["mousePressed", "mouseReleased"]) {
      await this.send("Input.dispatchMouseEvent", { type, x, y, button: "left", clickCount: 1 })
    }
  }

  play(seconds) {
    return this.run(`playFrames(${Math.round(seconds * 10)}, 100)`)
  }

  // The canvas's pixels, after a frame in which no time passes.
  picture() {
    return this.run(`playFrames(1, 0).then(() => document.querySelector("canvas").toDataURL())`)
  }

  resize(width, height) {
    const screen = { width, height, deviceScaleFactor: 1, mobile: false }
    return this.send("Emulation.setDeviceMetricsOverride", screen)
  }

  async press(key, seconds = 0) {
    const text = key === "Enter" ? "\r" : key
    await this.send("Input.dispatchKeyEvent", { type: "keyDown", key, text })
    await this.play(seconds)
    await this.send("Input.dispatchKeyEvent", { type: "keyUp", key })
  }
}

export async function until(wanted, condition) {
  for (const deadline = Date.now() + 20_000; !(await condition()); await sleep(50)) {
    if (Date.now() > deadline) throw new Error(`expected that ${wanted.call ? wanted() : wanted}`)
  }
}

// Runs one case in a browser that has nothing saved.
export async function check(name, steps) {
  const server = createServer(serve).listen(0, "127.0.0.1")
  await once(server, "listening")
  const profile = mkdtempSync(join(tmpdir(), "marmot-"))
  const browser = new Browser(`http://127.0.0.1:${server.address().port}/`, profile)
  const limit = sleep(180_000, null, { ref: false }).then(() => Promise.reject(new Error("it hung")))
  try {
    browser.start()
    await Promise.race([steps(browser), limit])
    console.log(`passed: ${name}`)
  } catch (error) {
    console.log(`failed: ${name}: ${error.message}`)
    process.exitCode = 1
  } finally {
    await browser.kill()
    server.close()
    rmSync(profile, { recursive: true, force: true, maxRetries: 10 })
  }
}

// Drives the built site in Chromium, for what a page test can't arrange: forced colors, storage that
// won't open, and a request that's never answered.
import assert from "node:assert/strict"
import { spawn } from "node:child_process"
import { once } from "node:events"
import { mkdtempSync, readFileSync, rmSync } from "node:fs"
import { createServer } from "node:http"
import { tmpdir } from "node:os"
import { extname, join } from "node:path"
import { setTimeout as sleep } from "node:timers/promises"

const types = { ".html": "text/html", ".js": "text/javascript", ".svg": "image/svg+xml" }

// Gives `steps` a new browser, and a server whose `before(path)` may hold up a request.
export async function inNewBrowser(steps) {
  const site = { before: async () => {} }
  const server = createServer(async ({ url }, response) => {
    const path = url === "/" ? "/index.html" : url
    try {
      await site.before(path)
      const body = readFileSync(join(process.env.SITE, path))
      response.writeHead(200, { "content-type": types[extname(path)], "cache-control": "no-store" })
      response.end(body)
    } catch {
      response.writeHead(404).end()
    }
  })
  await once(server.listen(0, "127.0.0.1"), "listening")

  const profile = mkdtempSync(join(tmpdir(), "slices-"))
  const flags = ["--headless", "--mute-audio", "--remote-debugging-pipe", `--user-data-dir=${profile}`]

  // Chromium has no sandbox for root, and won't start unless it's told so.
  if (process.getuid() === 0) flags.push("--no-sandbox")
  const chromium = spawn(process.env.CHROME_PATH ?? "chromium", flags, {
    stdio: ["ignore", "ignore", "ignore", "pipe", "pipe"],
  })
  const send = connect(chromium)
  const exit = once(chromium, "exit")
  try {
    await steps(() => Tab.open(send, `http://127.0.0.1:${server.address().port}/`), site)
  } finally {
    send("Browser.close")
    await exit
    server.close().closeAllConnections()
    rmSync(profile, { recursive: true, maxRetries: 5 })
  }
}

// The DevTools protocol, whose messages each end with a zero byte.
function connect(chromium) {
  const waiting = new Map()
  let lastId = 0, unread = ""
  chromium.stdio[4].setEncoding("utf8").on("data", chunk => {
    const messages = (unread + chunk).split("\0")
    unread = messages.pop()
    for (const reply of messages.map(text => JSON.parse(text))) waiting.get(reply.id)?.(reply)
  })

  return (method, params = {}, sessionId) => new Promise((resolve, reject) => {
    waiting.set(++lastId, ({ result, error }) => error ? reject(Error(error.message)) : resolve(result))
    chromium.stdio[3].write(`${JSON.stringify({ id: lastId, method, params, sessionId })}\0`)
  })
}

// Runs in the page. Its frames go on, but the game's clock only moves by `playFor(ms)`, so that a
// pass stops at an exact step however busy the machine is.
function controlFrames() {
  let callbacks = [], now = 0
  const frame = ms => {
    now += ms
    for (const callback of callbacks.splice(0)) callback(now)
  }

  setInterval(() => frame(0), 1000 / 60)
  window.requestAnimationFrame = callback => callbacks.push(callback)
  window.playFor = async ms => {
    for (let left = ms; left > 0; left -= 100) {
      frame(Math.min(left, 100))
      await scheduler.yield()
    }
  }
}

// Runs in the page. While the tab's fault is "open" the storage won't open, and while it's a name
// such as "meetings" those records can't be read.
function breakStorage() {
  const { open } = IDBFactory.prototype
  IDBFactory.prototype.open = function (...args) {
    if (sessionStorage.fault !== "open") return open.apply(this, args)
    const request = open.call(this, "never made")
    request.addEventListener("upgradeneeded", event => {
      event.stopImmediatePropagation()
      request.transaction.abort()
    })

    return request
  }

  for (const name of ["get", "getAll"]) {
    const read = IDBObjectStore.prototype[name]
    IDBObjectStore.prototype[name] = function (keys) {
      const request = read.call(this, keys)
      if (`${keys?.lower ?? keys}`.startsWith(`${sessionStorage.fault}/`)) this.transaction.abort()
      return request
    }
  }
}

class Tab {
  static async open(send, address) {
    const { targetId } = await send("Target.createTarget", { url: "about:blank", newWindow: true })
    const { sessionId } = await send("Target.attachToTarget", { targetId, flatten: true })
    const tab = Object.assign(new Tab(), {
      address,
      send: (method, params) => send(method, params, sessionId),
      openAnother: () => Tab.open(send, address),
    })
    await tab.send("Page.enable")

    // A small picture keeps the frames quick on a busy machine.
    await tab.resize(400, 300)
    for (const code of [controlFrames, breakStorage]) {
      await tab.send("Page.addScriptToEvaluateOnNewDocument", { source: `(${code})()` })
    }

    return tab
  }

  resize(width, height, deviceScaleFactor = 1) {
    return this.send("Emulation.setDeviceMetricsOverride", { width, height, deviceScaleFactor, mobile: false })
  }

  setStorageFault(fault) {
    return this.run(fault => { sessionStorage.fault = fault }, fault)
  }

  // Calls a function in the page.
  async run(code, ...args) {
    const expression = `(${code})(...${JSON.stringify(args)})`
    const reply = await this.send("Runtime.evaluate", { expression, awaitPromise: true, returnByValue: true })
    if (reply.exceptionDetails) throw Error(reply.exceptionDetails.exception.description)
    return reply.result.value
  }

  texts(selector) {
    return this.run(
      selector => [...document.querySelectorAll(selector)].map(it => it.textContent.trim()),
      selector,
    )
  }

  async expectTexts(selector, expected, seconds = 20) {
    const deadline = Date.now() + 1000 * seconds
    while (Date.now() < deadline) {
      if (JSON.stringify(await this.texts(selector)) === JSON.stringify(expected)) return
      await sleep(20)
    }

    assert.deepEqual(await this.texts(selector), expected)
  }

  // Waits for the button that has this label, tip or text, and clicks it.
  click(name) {
    return this.run(async name => {
      for (let tries = 0; tries < 1000; tries++) {
        const button = [...document.querySelectorAll("button:enabled")]
          .find(it => [it.ariaLabel, it.dataset.tip, it.textContent.trim()].includes(name))
        if (button) return button.click()
        await new Promise(resolve => setTimeout(resolve, 20))
      }

      throw Error(`there's no "${name}" to click in: ${document.body.innerText}`)
    }, name)
  }

  async enterTown() {
    await this.send("Page.navigate", { url: this.address })
    await this.click("Enter the town")
  }

  playFor(ms) {
    return this.run(ms => playFor(ms), ms)
  }

  // Calls the visitor, presses at this step unless it's null, and waits for what comes next.
  async freezeAt(step, button = "Call the visitor") {
    await this.click(button)
    await this.playFor(1500 + ((step ?? 600) + 0.5) * 1000 / 60)
    if (step !== null) await this.click("Freeze")
    await this.playFor(1300)
  }

  // A save takes a moment, and is on the disk once a new tab shows it.
  async expectOnDisk(selector, expected) {
    const other = await this.openAnother()
    await other.enterTown()
    await other.expectTexts(selector, expected)
    await other.send("Page.close")
  }

  // Plays Travelers 1 to 5 from the town, as far as the last reveal.
  async playTrialOf15() {
    const plays = [[260, "a trefoil knot"], [400, "a cone"], [282, "a trefoil knot"], [null, "a teacup"], [330, "a teapot"]]
    for (const [i, [step, name]] of plays.entries()) {
      await this.click(i === 0 ? "The trial by fog" : "Next round")
      await this.freezeAt(step)
      await this.click(name)
      await this.playFor(1300)
    }
  }
}

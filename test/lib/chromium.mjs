// Serves the built site and drives Chromium, for what a page test can't set up, such as forced
// colors.
import { spawn, spawnSync } from "node:child_process"
import { existsSync, mkdtempSync, readFileSync, rmSync, writeFileSync } from "node:fs"
import { once } from "node:events"
import { createServer } from "node:http"
import { tmpdir } from "node:os"
import { extname, join } from "node:path"
import { setTimeout as sleep } from "node:timers/promises"

const types = { ".css": "text/css", ".js": "text/javascript", ".svg": "image/svg+xml" }

// Gives `work` a function that opens an address with nothing saved.
export async function withChromium(work) {
  const { CHROME, CHROME_PATH, SITE, SKIP_FILE } = process.env
  const program = [CHROME, CHROME_PATH, "chromium", "google-chrome", "chrome-headless-shell"]
    .find(name => name && spawnSync(name, ["--version"]).status === 0)
  if (!program) return writeFileSync(SKIP_FILE, "Chromium wasn't found.")

  const server = createServer((request, response) => {
    const file = join(SITE, new URL(request.url, "http://site").pathname)
    response.setHeader("content-type", types[extname(file)] ?? "text/html")
    response.end(readFileSync(extname(file) && existsSync(file) ? file : join(SITE, "index.html")))
  }).listen(0, "127.0.0.1")
  await once(server, "listening")

  // Root can't have Chromium's sandbox.
  const profile = mkdtempSync(join(tmpdir(), "signs-"))
  const flags = ["--headless", "--remote-debugging-pipe", `--user-data-dir=${profile}`]
  if (process.getuid?.() === 0) flags.push("--no-sandbox")
  const browser = spawn(program, flags, { stdio: ["ignore", "ignore", "ignore", "pipe", "pipe"] })
  const [send, closed] = [connect(browser), once(browser, "exit")]
  try {
    await work(address => openTab(send, `http://127.0.0.1:${server.address().port}${address}`))
  } finally {
    send("Browser.close").catch(() => browser.kill())
    await closed
    server.close()
    rmSync(profile, { recursive: true, force: true, maxRetries: 10 })
  }
}

async function openTab(send, url) {
  const { browserContextId } = await send("Target.createBrowserContext")
  const { targetId } = await send("Target.createTarget", { url, browserContextId })
  const { sessionId } = await send("Target.attachToTarget", { targetId, flatten: true })
  const tab = new Tab((method, params) => send(method, params, sessionId))
  await tab.waitFor("main")
  await tab.send("Emulation.setDeviceMetricsOverride", {
    width: 1280, height: 1000, deviceScaleFactor: 1, mobile: false,
  })
  return tab
}

// Each message is JSON, and ends with a zero byte.
function connect(browser) {
  const waiting = []
  let unread = ""
  browser.stdio[4].setEncoding("utf8").on("data", text => {
    const messages = (unread + text).split("\0")
    unread = messages.pop()
    for (const { id, result, error } of messages.map(message => JSON.parse(message))) {
      if (error) waiting[id].reject(new Error(error.message))
      else waiting[id]?.resolve(result)
    }
  })

  return (method, params, sessionId) => new Promise((resolve, reject) => {
    const id = waiting.push({ resolve, reject }) - 1
    setTimeout(() => reject(new Error(`Chromium didn't answer ${method}.`)), 30_000).unref()
    browser.stdio[3].write(JSON.stringify({ id, method, params, sessionId }) + "\0")
  })
}

class Tab {
  constructor(send) { this.send = send }

  // Calls a function in the page.
  async run(code, ...values) {
    const { result, exceptionDetails } = await this.send("Runtime.evaluate", {
      expression: `(${code})(...${JSON.stringify(values)})`,
      awaitPromise: true,
      returnByValue: true,
    })
    if (exceptionDetails) throw new Error(exceptionDetails.exception.description)
    return result.value
  }

  count(selector) { return this.run(it => document.querySelectorAll(it).length, selector) }

  async waitFor(selector) {
    for (let tries = 0; await this.count(selector) === 0; tries++) {
      if (tries === 600) throw new Error(`${selector} never appeared.`)
      await sleep(50)
    }
  }

  // This leaves the pointer and the focus alone, so neither shows in a picture.
  async click(...selectors) {
    for (const selector of selectors) {
      await this.run(it => {
        document.querySelector(it).click()
        return new Promise(requestAnimationFrame)
      }, selector)
    }
  }

  // Sets the media features, such as { "forced-colors": "active" }.
  emulate(media) {
    return this.send("Emulation.setEmulatedMedia", {
      features: Object.entries(media).map(([name, value]) => ({ name, value })),
    })
  }

  // The relative luminance of each pixel in a part of the page, once nothing is moving.
  async luminances(clip) {
    await this.run(() => document.getAnimations().forEach(animation => animation.finish()))
    const { data } = await this.send("Page.captureScreenshot", { clip: { ...clip, scale: 1 } })
    return this.run(async png => {
      const bytes = Uint8Array.from(atob(png), letter => letter.charCodeAt(0))
      const picture = await createImageBitmap(new Blob([bytes]))
      const pen = new OffscreenCanvas(picture.width, picture.height).getContext("2d")
      pen.drawImage(picture, 0, 0)
      const { data } = pen.getImageData(0, 0, picture.width, picture.height)
      const linear = byte => byte <= 10 ? byte / 3294.6 : ((byte / 255 + 0.055) / 1.055) ** 2.4
      return Array.from({ length: data.length / 4 }, (_, i) =>
        0.2126 * linear(data[4 * i]) + 0.7152 * linear(data[4 * i + 1])
          + 0.0722 * linear(data[4 * i + 2]))
    }, data)
  }
}

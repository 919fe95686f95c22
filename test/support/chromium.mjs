// Serves the built site on the loopback address, and drives it in Chromium on the real clock.
import { spawn } from "node:child_process"
import { once } from "node:events"
import { mkdtempSync, readFileSync, rmSync, statSync, writeFileSync } from "node:fs"
import { createServer } from "node:http"
import { tmpdir } from "node:os"
import { extname, join } from "node:path"
import { setTimeout as sleep } from "node:timers/promises"

const types = { ".html": "text/html", ".js": "text/javascript", ".css": "text/css", ".svg": "image/svg+xml" }

async function serve(site) {
  const server = createServer((request, response) => {
    let path = join(site, new URL(request.url, "http://localhost").pathname)
    if (!statSync(path, { throwIfNoEntry: false })?.isFile()) path = join(site, "index.html")
    response.setHeader("content-type", types[extname(path)] ?? "application/octet-stream")
    response.end(readFileSync(path))
  })
  await once(server.listen(0, "127.0.0.1"), "listening")
  return server
}

// Runs `work` in a browser with a new profile.
export async function withBrowser(site, work) {
  const folder = mkdtempSync(join(tmpdir(), "stillgreen-"))
  const server = await serve(site)
  const origin = `http://127.0.0.1:${server.address().port}`
  const chromium = spawn(
    process.env.CHROME_PATH ?? "chromium",
    ["--headless", "--no-sandbox", "--remote-debugging-pipe", "--window-size=1280,900", `--user-data-dir=${folder}`],
    { stdio: ["ignore", "ignore", "ignore", "pipe", "pipe"] },
  )
  const waiting = new Map()
  let sent = 0, received = ""
  chromium.stdio[4].setEncoding("utf8").on("data", text => {
    const messages = (received + text).split("\0")
    received = messages.pop()
    for (const message of messages.map(it => JSON.parse(it))) waiting.get(message.id)?.(message)
  })
  const send = (method, params, sessionId) => new Promise((resolve, reject) => {
    waiting.set(++sent, ({ result, error }) => error ? reject(new Error(error.message)) : resolve(result))
    chromium.stdio[3].write(JSON.stringify({ id: sent, method, params, sessionId }) + "\0")
  })

  async function openTab(address) {
    const { targetId } = await send("Target.createTarget", { url: "about:blank" })
    const { sessionId } = await send("Target.attachToTarget", { targetId, flatten: true })
    const tab = new Tab((method, params) => send(method, params, sessionId), origin, folder)
    tab.close = () => send("Target.closeTarget", { targetId })
    await tab.visit(address)
    return tab
  }

  // Only a page may set the disk's size, and only for as long as it stays open.
  const { targetId } = await send("Target.createTarget", { url: "about:blank" })
  const { sessionId } = await send("Target.attachToTarget", { targetId, flatten: true })
  const setRoom = quotaSize => send("Storage.overrideQuotaForOrigin", { origin, quotaSize }, sessionId)

  try {
    await work(openTab, setRoom)
  } finally {
    send("Browser.close")
    await once(chromium, "exit")
    server.close()
    rmSync(folder, { recursive: true, force: true, maxRetries: 10 })
  }
}

class Tab {
  constructor(send, origin, folder) { Object.assign(this, { send, origin, folder }) }

  async evaluate(expression) {
    const reply = await this.send("Runtime.evaluate", { expression, returnByValue: true, awaitPromise: true })
    return reply.result.value
  }

  async until(expression) {
    for (const end = Date.now() + 60_000; Date.now() < end; await sleep(10)) {
      const value = await this.evaluate(expression)
      if (value) return value
    }
    throw new Error(`never true: ${expression}\n${(await this.text("main")).slice(0, 300)}`)
  }

  text(selector) { return this.evaluate(`document.querySelector(${JSON.stringify(selector)})?.innerText ?? ""`) }
  shows(words) { return this.until(`document.body.innerText.includes(${JSON.stringify(words)})`) }

  async visit(address) {
    await this.send("Page.navigate", { url: this.origin + address })
    await this.until(`!!document.querySelector("main h1")`)
  }

  // The middle of the control with this label, once it shows.
  find(label) {
    return this.until(`{
      const control = [...document.querySelectorAll("a, button, input, textarea, [role=menuitem]")].findLast(it =>
        it.checkVisibility() && (it.ariaLabel ?? it.labels?.[0]?.innerText ?? it.innerText).trim() == ${JSON.stringify(label)})
      control?.scrollIntoView({ block: "center", behavior: "instant" })
      const box = control?.getBoundingClientRect()
      box && { x: box.x + box.width / 2, y: box.y + box.height / 2 }
    }`)
  }

  press(point, clickCount) {
    return Promise.all(["mousePressed", "mouseReleased"].map(type =>
      this.send("Input.dispatchMouseEvent", { type, ...point, button: "left", clickCount })))
  }

  async click(label) { await this.press(await this.find(label), 1) }

  // The second click comes 100 ms after the first, or if it `waits`, after the page has dealt with that.
  async doubleClick(label, waits) {
    const point = await this.find(label)
    const first = this.press(point, 1)
    if (waits) await first
    await sleep(100)
    await Promise.all([first, this.press(point, 2)])
  }

  // The worst that a busy page can get: it has no chance to draw between the clicks.
  async clickAtOnce(label, count) {
    const { x, y } = await this.find(label)
    await this.evaluate(`{
      const button = document.elementFromPoint(${x}, ${y}).closest("button")
      for (let done = 0; done < ${count}; done++) button.click()
    }`)
  }

  // The page asks before it's closed for as long as anything is unsaved.
  finishSaving() { return this.until(`dispatchEvent(new Event("beforeunload", { cancelable: true }))`) }

  async type(label, text) {
    await this.click(label)
    await this.evaluate("document.activeElement.select()")
    await this.send("Input.insertText", { text })
  }

  async openFile(contents) {
    const path = join(this.folder, "library.json")
    writeFileSync(path, JSON.stringify(contents))
    await this.click("Your data")
    await this.find("Download")
    const { result } = await this.send("Runtime.evaluate", { expression: `document.querySelector("input[type=file]")` })
    await this.send("DOM.setFileInputFiles", { objectId: result.objectId, files: [path] })
    await this.click("Replace")
  }
}

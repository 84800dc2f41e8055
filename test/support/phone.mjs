// Shows the site that's in $SITE on a touch screen 390 by 800, where a change can take a second.
import { spawn } from "node:child_process"
import { once } from "node:events"
import { mkdtemp, readFile, rm } from "node:fs/promises"
import { createServer } from "node:http"
import { tmpdir } from "node:os"
import { extname, join } from "node:path"
import { setTimeout as sleep } from "node:timers/promises"

const types = { ".html": "text/html", ".css": "text/css", ".js": "text/javascript" }

// Stalling as the tour is saved makes the page slow however fast this machine is.
const stall = `{
  const setItem = Storage.prototype.setItem
  Storage.prototype.setItem = function (key, value) {
    const end = performance.now() + 1000
    while (window.isSlow && key.includes("crew-sheet") && performance.now() < end) {}
    setItem.call(this, key, value)
  }
}`

export async function withPhone(steps) {
  const server = createServer(async (request, response) => {
    const path = request.url == "/" ? "/index.html" : new URL(request.url, "http://x").pathname
    const body = await readFile(join(process.env.SITE, path)).catch(() => null)
    response.writeHead(body ? 200 : 404, { "content-type": types[extname(path)] ?? "text/plain" })
    response.end(body)
  })
  await once(server.listen(0, "127.0.0.1"), "listening")

  const profile = await mkdtemp(join(tmpdir(), "phone-"))
  const flags = ["--headless", "--remote-debugging-pipe", `--user-data-dir=${profile}`]
  if (process.env.STET_NO_BROWSER_SANDBOX == "1") flags.push("--no-sandbox")
  const chromium = spawn(process.env.CHROME_PATH ?? "chromium", flags, {
    stdio: ["ignore", "ignore", "ignore", "pipe", "pipe"],
  })

  try {
    await steps(await connect(chromium, `http://127.0.0.1:${server.address().port}`))
  } finally {
    chromium.kill()
    await once(chromium, "close")
    server.close()
    await rm(profile, { recursive: true, maxRetries: 10 })
  }
}

// Gives a function that sends a command of the DevTools protocol to a new tab.
async function openTab(chromium) {
  const waiting = new Map()
  let lastId = 0, unread = "", sessionId
  chromium.stdio[4].setEncoding("utf8").on("data", text => {
    const messages = (unread + text).split("\0")
    unread = messages.pop()
    for (const message of messages.map(it => JSON.parse(it))) waiting.get(message.id)?.(message)
  })

  const send = (method, params) => new Promise((resolve, reject) => {
    waiting.set(++lastId, ({ result, error }) => error ? reject(Error(error.message)) : resolve(result))
    chromium.stdio[3].write(JSON.stringify({ id: lastId, method, params, sessionId }) + "\0")
  })

  const { targetId } = await send("Target.createTarget", { url: "about:blank" })
  sessionId = (await send("Target.attachToTarget", { targetId, flatten: true })).sessionId
  return send
}

async function connect(chromium, origin) {
  const send = await openTab(chromium)
  await send("Page.enable")
  await send("Page.addScriptToEvaluateOnNewDocument", { source: stall })
  await send("Emulation.setTouchEmulationEnabled", { enabled: true })
  await send("Emulation.setDeviceMetricsOverride", {
    width: 390, height: 800, deviceScaleFactor: 1, mobile: true,
  })

  async function inPage(code, ...args) {
    const { result, exceptionDetails } = await send("Runtime.evaluate", {
      expression: `(${code})(...${JSON.stringify(args)})`, awaitPromise: true, returnByValue: true,
    })
    if (exceptionDetails) throw Error(exceptionDetails.exception.description)
    return result.value
  }

  // Waits for the page to finish its work, and then for as long as someone takes to look at it.
  async function settle() {
    await inPage(() => new Promise(done => requestIdleCallback(done)))
    await sleep(700)
  }

  // Scrolls a button clear of the toolbar and the messages, and gives its middle.
  const locate = (label, { scroll = true } = {}) => inPage((label, scroll) => {
    const button = [...document.querySelectorAll("button")].find(
      it => (it.ariaLabel ?? it.textContent.trim()) == label
    )
    if (scroll) button.scrollIntoView({ block: "center", behavior: "instant" })
    const { x, y, width, height } = button.getBoundingClientRect()
    return { x: x + width / 2, y: y + height / 2 }
  }, label, scroll)

  // It's a tap, unless it has a mouse's count of clicks in a row.
  function pressAt(point, clickCount) {
    return Promise.all(clickCount
      ? ["mousePressed", "mouseReleased"].map(type =>
        send("Input.dispatchMouseEvent", { type, ...point, button: "left", clickCount }))
      : [["touchStart", [point]], ["touchEnd", []]].map(([type, touchPoints]) =>
        send("Input.dispatchTouchEvent", { type, touchPoints })))
  }

  async function press(label) {
    await pressAt(await locate(label))
    await settle()
  }

  return {
    inPage,
    locate,
    press,
    type: text => send("Input.insertText", { text }),

    // Presses twice while the page is slow. The second comes `gap` ms after the first, or with
    // `onceRedrawn`, that long after the page has finished. It's `drift` pixels lower.
    async pressTwice(point, { gap, onceRedrawn, drift = 0, clickCounts = [] }) {
      await inPage(() => window.isSlow = true)
      const first = pressAt(point, clickCounts[0])
      if (onceRedrawn) {
        await first
        await sleep(100)
        await inPage(() => new Promise(done => requestAnimationFrame(done)))
      }
      await sleep(gap)
      await Promise.all([first, pressAt({ ...point, y: point.y + drift }, clickCounts[1])])
      await settle()
      await inPage(() => window.isSlow = false)
    },

    // Starts from the sample.
    async open(screen) {
      await send("Storage.clearDataForOrigin", { origin, storageTypes: "local_storage" })
      await send("Page.navigate", { url: origin })
      while (!await inPage(() => !!document.querySelector("#leg-1"))) await sleep(100)
      await settle()
      await press(screen)
    },

    rows: () => inPage(() =>
      [...document.querySelectorAll("[aria-label^='Edit ']")].map(it => it.ariaLabel.slice(5))
    ),

    canUndo: () => inPage(() => !document.querySelector("[aria-label=Undo]").disabled),
  }
}

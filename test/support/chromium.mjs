// Drives the built site in Chromium, for what a page test can't do: set the browser's default font
// size, and read a color.
import { spawn } from "node:child_process"
import { once } from "node:events"
import { mkdtempSync, readFileSync, rmSync } from "node:fs"
import { createServer } from "node:http"
import { tmpdir } from "node:os"
import { extname, join } from "node:path"

const site = process.env.SITE ?? "site/tmp/site"
const types = { ".html": "text/html", ".js": "text/javascript", ".css": "text/css", ".svg": "image/svg+xml" }

function serve(request, response) {
  const { pathname } = new URL(request.url, "http://site")
  const file = join(site, pathname === "/" ? "index.html" : pathname)
  try {
    const body = readFileSync(file)
    response.writeHead(200, { "content-type": types[extname(file)] ?? "text/plain" }).end(body)
  } catch {
    response.writeHead(404).end()
  }
}

// This runs in the page before the game does. Frames and animations then move only in nextFrame.
function takeOver(week) {
  localStorage.setItem("week", JSON.stringify(week))
  localStorage.setItem("settings", '{"is_muted":true}')

  const frameTime = 200
  const waiting = new Map()
  let now = 0, lastId = 0
  window.requestAnimationFrame = callback => (waiting.set(++lastId, callback), lastId)
  window.cancelAnimationFrame = id => waiting.delete(id)
  window.nextFrame = async () => {
    now += frameTime
    for (const animation of document.getAnimations()) {
      const time = animation.currentTime + frameTime
      if (time >= animation.effect.getComputedTiming().endTime) animation.finish()
      else animation.currentTime = time
    }

    const due = [...waiting.values()]
    waiting.clear()
    for (const callback of due) callback(now)
    await scheduler.postTask(() => {})
    for (const animation of document.getAnimations()) {
      if (animation.playState === "running") animation.pause()
    }
  }

  window.all = selector => [...document.querySelectorAll(selector)]
  window.waitFor = async (selector, text = "") => {
    for (let frames = 0; frames < 1000; frames++) {
      const found = all(selector).find(element => element.textContent.includes(text))
      if (found) return found
      await nextFrame()
    }

    throw new Error(`the page never showed ${selector} ${text}`)
  }
}

// Returns a function that sends a command of the DevTools protocol, and waits for its answer.
function connect(chromium) {
  const waiting = new Map()
  let lastId = 0, unread = ""
  chromium.stdio[4].setEncoding("utf8").on("data", chunk => {
    const messages = (unread + chunk).split("\0")
    unread = messages.pop()
    for (const { id, result, error } of messages.map(text => JSON.parse(text))) {
      if (error) waiting.get(id).reject(new Error(error.message))
      else waiting.get(id)?.resolve(result)
    }
  })

  return (method, params = {}, sessionId) => new Promise((resolve, reject) => {
    waiting.set(++lastId, { resolve, reject })
    chromium.stdio[3].write(JSON.stringify({ id: lastId, method, params, sessionId }) + "\0")
  })
}

async function openTab(sendToBrowser, url, { fontSize = 16, width = 1280, height = 720, week = {} }) {
  const { browserContextId } = await sendToBrowser("Target.createBrowserContext")
  const { targetId } = await sendToBrowser("Target.createTarget", { url: "about:blank", browserContextId })
  const { sessionId } = await sendToBrowser("Target.attachToTarget", { targetId, flatten: true })
  const send = (method, params) => sendToBrowser(method, params, sessionId)

  // Calls a function in the page.
  async function run(code, ...args) {
    const expression = `(${code})(...${JSON.stringify(args)})`
    const { result, exceptionDetails } =
      await send("Runtime.evaluate", { expression, awaitPromise: true, returnByValue: true })
    if (exceptionDetails) throw new Error(exceptionDetails.exception.description)
    return result.value
  }

  await send("Page.enable")
  await send("Page.setFontSizes", { fontSizes: { standard: fontSize } })
  await send("Emulation.setDeviceMetricsOverride", { width, height, deviceScaleFactor: 1, mobile: false })
  await send("Emulation.setFocusEmulationEnabled", { enabled: true })
  await send("Page.addScriptToEvaluateOnNewDocument", { source: `(${takeOver})(${JSON.stringify(week)})` })
  await send("Page.navigate", { url })
  await run(async () => {
    while (!document.querySelector(".title")) await new Promise(wake => setTimeout(wake, 20))
  })

  return { send, run, close: () => sendToBrowser("Target.disposeBrowserContext", { browserContextId }) }
}

// Calls `use` with a function that opens the title in a new tab, which has storage of its own.
export async function withChromium(use) {
  const server = createServer(serve).listen(0, "127.0.0.1")
  await once(server, "listening")
  const profile = mkdtempSync(join(tmpdir(), "chromium-"))
  const chromium = spawn(
    process.env.CHROME_PATH || process.env.CHROME || "chromium",
    ["--headless", "--no-sandbox", "--remote-debugging-pipe", `--user-data-dir=${profile}`],
    { stdio: ["ignore", "ignore", "ignore", "pipe", "pipe"], timeout: 60 * 60 * 1000 },
  )

  // If Chromium dies, the server is all that would keep this script waiting.
  const exited = once(chromium, "exit").then(() => server.close())
  const send = connect(chromium)
  try {
    await use(options => openTab(send, `http://127.0.0.1:${server.address().port}/`, options))
  } finally {
    send("Browser.close")
    await exited
    rmSync(profile, { recursive: true, force: true, maxRetries: 10 })
  }
}

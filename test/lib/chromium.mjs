// Opens the built site in Chromium, for what a page test can't do, such as keep a pinch's zoom
// or reset the browser's graphics.
import { spawn } from "node:child_process"
import { once } from "node:events"
import { mkdtemp, readFile, rm } from "node:fs/promises"
import { createServer } from "node:http"
import { tmpdir } from "node:os"
import { join } from "node:path"

// Calls `play` with a tab that shows the titles of reel 9, and then closes the browser. `setUp` runs
// in the page before its own code does.
export async function withTab({ width, height, isPhone = false, flags = [], setUp = () => {} }, play) {
  const server = await serve(process.env.SITE)
  const profile = await mkdtemp(join(tmpdir(), "river-"))
  const chromium = spawn(
    process.env.CHROME_PATH ?? "chromium",
    [
      "--headless", "--remote-debugging-pipe", `--user-data-dir=${profile}`, ...flags,
      // Root can't have Chromium's sandbox.
      ...(process.getuid() === 0 ? ["--no-sandbox"] : []),
    ],
    { stdio: ["ignore", "ignore", "ignore", "pipe", "pipe"] },
  )
  const closed = once(chromium, "close")
  try {
    const send = connect(chromium.stdio[3], chromium.stdio[4])
    const { targetId } = await send("Target.createTarget", { url: "about:blank" })
    const { sessionId } = await send("Target.attachToTarget", { targetId, flatten: true })
    const tab = new Tab(send, sessionId)
    await tab.send("Page.enable")
    await tab.send("Emulation.setTouchEmulationEnabled", { enabled: true, maxTouchPoints: 5 })
    await tab.resize(width, height, isPhone)
    for (const code of [takeOverClock, setUp]) {
      await tab.send("Page.addScriptToEvaluateOnNewDocument", { source: `(${code})()` })
    }

    await tab.send("Page.navigate", { url: `http://127.0.0.1:${server.address().port}/?reel=9` })
    await tab.until(() => document.querySelector(".opening") !== null)
    await tab.wait(250)
    await Promise.race([play(tab), closed.then(() => { throw new Error("Chromium quit") })])
  } finally {
    chromium.kill()
    await closed
    server.close()
    await rm(profile, { recursive: true, maxRetries: 5 })
  }
}

async function serve(folder) {
  const server = createServer(async (request, response) => {
    const isScript = request.url.endsWith(".js")
    response.setHeader("content-type", isScript ? "text/javascript" : "text/html")
    response.end(await readFile(join(folder, isScript ? request.url : "index.html")))
  })
  await once(server.listen(0, "127.0.0.1"), "listening")
  return server
}

// The DevTools protocol, as JSON messages that each end in a zero byte.
function connect(input, output) {
  const waiting = new Map()
  let lastId = 0, unread = ""
  output.setEncoding("utf8").on("data", text => {
    const messages = (unread + text).split("\0")
    unread = messages.pop()
    for (const message of messages.map(json => JSON.parse(json))) waiting.get(message.id)?.(message)
  })
  return (method, params = {}, sessionId) => new Promise((resolve, reject) => {
    waiting.set(++lastId, ({ result, error }) => {
      if (error) reject(new Error(`${method}: ${error.message}`))
      else resolve(result)
    })
    input.write(JSON.stringify({ id: lastId, method, params, sessionId }) + "\0")
  })
}

// This runs in the page. Its time then only passes in `wait`, at four frames a second, so a slow
// machine plays the same race.
function takeOverClock() {
  const requestRealFrame = requestAnimationFrame.bind(window)
  const requests = []
  let now = 0
  window.requestAnimationFrame = draw => requests.push(draw)
  Object.defineProperty(Event.prototype, "timeStamp", { get: () => now })
  window.nextRealFrame = () => new Promise(requestRealFrame)
  window.wait = async ms => {
    const end = now + ms
    do {
      now = Math.min(now + 250, end)
      for (const draw of requests.splice(0)) draw(now)
      await new Promise(resolve => setTimeout(resolve))
    } while (now < end)
  }
}

class Tab {
  constructor(send, sessionId) {
    this.sendToBrowser = send
    this.send = (method, params) => send(method, params, sessionId)
  }

  resize(width, height, isPhone = false) {
    return this.send("Emulation.setDeviceMetricsOverride", {
      width, height, deviceScaleFactor: 1, mobile: isPhone,
    })
  }

  // Runs a function in the page.
  async run(code, ...args) {
    const { result, exceptionDetails } = await this.send("Runtime.evaluate", {
      expression: `(${code})(...${JSON.stringify(args)})`, awaitPromise: true, returnByValue: true,
    })
    if (exceptionDetails) throw new Error(result.description)
    return result.value
  }

  // Even a wait of 0 draws a frame.
  async wait(ms) {
    await this.run(ms => wait(ms), ms)
    await this.settle()
  }

  // A change of style or zoom takes a few of the browser's own frames to reach everything.
  settle() {
    return this.run(async () => { for (let i = 0; i < 3; i++) await nextRealFrame() })
  }

  // This one waits in real time.
  async until(condition, ...args) {
    for (const end = Date.now() + 30_000; !(await this.run(condition, ...args)); ) {
      if (Date.now() > end) throw new Error(`never true: ${condition}`)
      await new Promise(resolve => setTimeout(resolve, 20))
    }
  }
}

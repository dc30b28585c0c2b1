#!/usr/bin/env node
// A page test has no service worker, so this takes the built site out of range in a real Chromium,
// and then brings it a newer version.
import assert from "node:assert/strict"
import { execFileSync, spawn } from "node:child_process"
import { once } from "node:events"
import fs from "node:fs"
import { createServer } from "node:http"
import { tmpdir } from "node:os"
import { extname, join, relative } from "node:path"
import { setTimeout as sleep } from "node:timers/promises"

const scratch = fs.mkdtempSync(join(tmpdir(), "offline-"))

// The same page, with another title and another heading.
function buildNewerVersion() {
  const project = join(scratch, "project")
  const filter = path => !/^site\/(tmp|dist)/.test(relative(".", path))
  for (const name of ["package.stet", "saved", "site"]) {
    fs.cpSync(name, join(project, name), { recursive: true, filter })
  }

  for (const name of ["site/index.html", "site/src/views/top_bar.stet"]) {
    const path = join(project, name)
    fs.writeFileSync(path, fs.readFileSync(path, "utf8").replace("Catch Sampling Tree", "Newer"))
  }

  execFileSync("stet", ["build", "-o", join(scratch, "newer")], { cwd: project })
  return join(scratch, "newer")
}

// A "cut" network refuses each request, and a "silent" one never answers.
let network = "ok"
let site = process.env.SITE
const types = { ".html": "text/html", ".js": "text/javascript", ".svg": "image/svg+xml" }
const server = createServer((request, response) => {
  if (network == "cut") request.socket.destroy()
  if (network != "ok") return
  const path = join(site, new URL(request.url, address).pathname.replace(/\/$/, "/index.html"))
  if (!fs.existsSync(path)) return response.writeHead(404).end()
  const headers = { "content-type": types[extname(path)] ?? "text/plain", "cache-control": "no-store" }
  response.writeHead(200, headers).end(fs.readFileSync(path))
})
await once(server.listen(0, "127.0.0.1"), "listening")
const address = `http://127.0.0.1:${server.address().port}/`

function startBrowser() {
  const flags = ["--headless", "--remote-debugging-pipe", `--user-data-dir=${join(scratch, "profile")}`]
  if (process.getuid() == 0) flags.push("--no-sandbox") // Root can't have Chromium's sandbox.
  const child = spawn(process.env.CHROME_PATH ?? "chromium", flags, {
    stdio: ["ignore", "ignore", "ignore", "pipe", "pipe"],
  })
  const waiting = new Map()
  let unread = ""
  child.stdio[4].setEncoding("utf8").on("data", text => {
    const messages = (unread + text).split("\0")
    unread = messages.pop()
    for (const reply of messages.map(it => JSON.parse(it))) waiting.get(reply.id)?.(reply.result)
  })

  const send = (method, params, sessionId) => new Promise(resolve => {
    const id = waiting.size + 1
    waiting.set(id, resolve)
    child.stdio[3].write(`${JSON.stringify({ id, method, params, sessionId })}\0`)
  })

  return { send, close: () => Promise.all([once(child, "exit"), void send("Browser.close")]) }
}

async function openTab() {
  const { targetId } = await browser.send("Target.createTarget", { url: address })
  const { sessionId } = await browser.send("Target.attachToTarget", { targetId, flatten: true })
  const send = (method, params) => browser.send(method, params, sessionId)
  const run = async expression =>
    (await send("Runtime.evaluate", { expression, awaitPromise: true }))?.result.value

  async function until(condition) {
    for (const end = Date.now() + 30_000; (await run(condition)) !== true; await sleep(100)) {
      assert(Date.now() < end, `with the network ${network}, it never came true that ${condition}`)
    }
  }

  async function reload() {
    await run("window.isOld = true")
    await send("Page.reload")
    await until("!window.isOld")
  }

  const shows = (selector, text) => until(`document.querySelector("${selector}")?.innerText == "${text}"`)
  return { send, run, until, reload, shows }
}

async function addHaul(tab, name) {
  await tab.run(`document.querySelector(".new-haul").click()`)
  await tab.until(`document.activeElement.id == "field-name"`)
  await tab.send("Input.insertText", { text: name })
  await tab.run(`document.getElementById("field-weight").focus()`)
  await tab.send("Input.insertText", { text: "700" })
  await tab.run(`document.querySelector("dialog form").requestSubmit()`)
  await tab.shows(".haul-menu", name)
}

// A version is kept once its worker has taken over, with no other on the way.
const isKept = `navigator.serviceWorker.getRegistration()
  .then(it => it?.active?.state == "activated" && !it.installing && !it.waiting)`

let browser = startBrowser()
try {
  let tab = await openTab()
  await tab.shows(".haul-menu", "North Sea trawl")
  await addHaul(tab, "Dawn tow")
  await tab.until(isKept)

  for (network of ["cut", "silent"]) {
    await tab.reload()
    await tab.shows(".haul-menu", "Dawn tow")
    server.closeAllConnections()
  }

  network = "cut"
  await browser.close()
  browser = startBrowser()
  tab = await openTab()
  await tab.shows(".haul-menu", "Dawn tow")
  await addHaul(tab, "Night tow")
  for (const name of fs.readdirSync("site/public", { recursive: true })) {
    await tab.until(`fetch("/${name}").then(it => it.ok)`)
  }

  site = buildNewerVersion()
  network = "ok"
  await tab.reload()
  await tab.shows("h1", "Newer")
  await tab.until(`caches.match(document.querySelector("script[src]").src).then(Boolean)`)
  await tab.until(isKept)

  network = "cut"
  tab = await openTab()
  await tab.shows("h1", "Newer")
  await tab.shows(".haul-menu", "Night tow")
  await tab.run(`document.querySelector(".haul-menu").click()`)
  await tab.until(`document.body.innerText.includes("Dawn tow (700 kg)")`)
} finally {
  await browser.close()
  server.closeAllConnections()
  server.close()
  fs.rmSync(scratch, { recursive: true, maxRetries: 5 })
}

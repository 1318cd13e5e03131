// Runs the built server and drives Chromium, for a script that has to see what a scene can't.
import { spawn } from "node:child_process"
import { once } from "node:events"
import { mkdtempSync, rmSync } from "node:fs"
import { tmpdir } from "node:os"
import { join } from "node:path"
import { setTimeout as sleep } from "node:timers/promises"

export const password = "a-password"

// Returns the first answer that's truthy. A question fails while a page loads, so it's asked again.
export async function until(what, ask, seconds = 30) {
  let failure
  for (const end = Date.now() + seconds * 1000; Date.now() < end; await sleep(25)) {
    try {
      const answer = await ask()
      if (answer) return answer
    } catch (error) {
      failure = error
    }
  }

  throw new Error(`gave up waiting for ${what}`, { cause: failure })
}

// Calls `scene` with the browser and the server, whose admin is ida@example.com, and then stops both.
export async function play(scene) {
  const folder = mkdtempSync(join(tmpdir(), "traverse-"))
  const settings = { DATA: join(folder, "data"), ADMIN_EMAIL: "ida@example.com", ADMIN_PASSWORD: password, SMTP: "log" }
  const server = spawn(process.env.PROGRAM, { env: { ...process.env, ...settings } })
  let log = ""
  for (const output of [server.stdout, server.stderr]) output.on("data", text => log += text)

  // Chromium's sandbox won't start as root, and this only opens the app's own pages.
  const flags = ["--headless", "--no-sandbox", "--remote-debugging-pipe", `--user-data-dir=${join(folder, "profile")}`]
  const chromium = spawn(process.env.CHROME ?? "chromium", flags, { stdio: ["ignore", "ignore", "ignore", "pipe", "pipe"] })
  const ended = Promise.all([server, chromium].map(child => once(child, "close")))
  try {
    await until("the server", () => fetch(process.env.URL))
    await scene(new Browser(chromium), { log: () => log })
  } finally {
    server.kill()
    chromium.kill()
    await ended
    rmSync(folder, { recursive: true, maxRetries: 5 })
  }
}

class Browser {
  #requests
  #waiting = new Map()
  #last_id = 0

  constructor(chromium) {
    this.#requests = chromium.stdio[3]
    let unread = ""
    chromium.stdio[4].setEncoding("utf8").on("data", text => {
      const messages = (unread + text).split("\0")
      unread = messages.pop()
      for (const message of messages.map(JSON.parse)) this.#waiting.get(message.id)?.(message)
    })
  }

  // Calls a method of the DevTools protocol.
  async send(method, params = {}, sessionId) {
    const id = ++this.#last_id
    this.#requests.write(JSON.stringify({ id, method, params, sessionId }) + "\0")
    const { result, error } = await new Promise(resolve => this.#waiting.set(id, resolve))
    if (error) throw new Error(`${method}: ${error.message}`)
    return result
  }

  async open_tab(path) {
    const { targetId } = await this.send("Target.createTarget", { url: "about:blank" })
    const { sessionId } = await this.send("Target.attachToTarget", { targetId, flatten: true })
    const tab = new Tab((method, params) => this.send(method, params, sessionId))
    await tab.visit(path)
    return tab
  }
}

// Until its script has taken over from the server's drawing, a page may drop a press.
const is_ready = `document.readyState == "complete" && !document.body.ariaBusy`

class Tab {
  constructor(send) { this.send = send }

  // Runs a function, or the text of one, in the page.
  async run(code, ...args) {
    const expression = `(${code})(...${JSON.stringify(args)})`
    const { result, exceptionDetails } = await this.send("Runtime.evaluate", { expression, awaitPromise: true, returnByValue: true })
    if (exceptionDetails) throw new Error(exceptionDetails.exception.description)
    return result.value
  }

  async visit(path) {
    await this.send("Page.navigate", { url: process.env.URL + path })
    await this.shows("")
  }

  shows(text) {
    return until(`"${text}"`, () => this.run(`text => ${is_ready} && document.body.innerText.includes(text)`, text))
  }

  async set_offline(offline) {
    await this.send("Network.enable")
    await this.send("Network.emulateNetworkConditions", { offline, latency: 0, downloadThroughput: -1, uploadThroughput: -1 })
  }

  // Waits for the control that has this name, and passes it to `code` in the page, which has to
  // return something truthy. That's one step, since a screen that has just opened moves the focus.
  async #with_control(name, code) {
    await this.send("Page.bringToFront")
    const find = name => {
      const name_of = control => control.ariaLabel ?? (control.labels?.[0] ?? control).innerText.trim()
      const controls = (document.querySelector(":modal") ?? document).querySelectorAll("a, button, input, textarea")
      return [...controls].find(control => name_of(control) == name)
    }

    return until(`"${name}"`, () => this.run(`name => ${is_ready} && (${code})((${find})(name))`, name))
  }

  async press(name) {
    await this.#with_control(name, button => (button.click(), true))
  }

  // Waits for each link's screen, since the one before may have a link with the next one's name.
  async follow(...names) {
    for (const name of names) {
      const target = await this.#with_control(name, link => (link.click(), link.href))
      await until(target, () => this.run(target => location.href == target, target))
    }
  }

  async type(name, text) {
    await this.#with_control(name, `field => (field.focus(), field.select(), document.execCommand("insertText", false, ${JSON.stringify(text)}))`)
  }

  // All that anyone at this tab could dig out of the site's storage, whichever account it's under.
  stored() {
    return this.run(async () => {
      const result_of = request => new Promise((resolve, reject) => {
        request.onsuccess = () => resolve(request.result)
        request.onerror = () => reject(request.error)
      })

      const found = [{ ...localStorage }, { ...sessionStorage }, document.cookie, history.state]
      for (const { name } of await indexedDB.databases()) {
        const database = await result_of(indexedDB.open(name))
        for (const store of database.objectStoreNames) {
          found.push(await result_of(database.transaction(store).objectStore(store).getAll()))
        }

        database.close()
      }

      for (const name of await caches.keys()) {
        for (const response of await (await caches.open(name)).matchAll()) found.push(await response.text())
      }

      return JSON.stringify(found, (_, part) => part instanceof Map || part instanceof Set ? [...part] : part)
    })
  }
}

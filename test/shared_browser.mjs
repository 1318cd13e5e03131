#!/usr/bin/env node
// Two people share a browser. A scene's tab only reads the storage of whoever is signed in, so it
// can't tell what the next person could find.
import assert from "node:assert/strict"
import { password, play, until } from "./support/chromium.mjs"

async function sign_in(tab, name) {
  await tab.type("Email", `${name}@example.com`)
  await tab.type("Password", password)
  await tab.press("Sign in")
  await until(`${name} to be signed in`, () => tab.run(() => document.querySelector(".shell") && !document.querySelector(":modal")))
}

// Whether "Sign out" asks first is left to the scenes.
async function sign_out(tab) {
  await tab.press("Sign out")
  await until("the sign-out", () => tab.run(() => {
    document.querySelector("dialog.confirm .danger")?.click()
    return document.readyState == "complete" && document.querySelector(".welcome") != null
  }))
}

async function join(tab, server, name) {
  await tab.press("Create an account")
  await tab.type("Email", `${name}@example.com`)
  await tab.type("Name", name)
  await tab.type("Password", password)
  await tab.press("Join")
  await tab.type("Code", await until("the code", () => server.log().match(/\w{4}-\w{4}-\w{4}$/m)?.[0]))
  await tab.press("Join")
  await tab.shows("Sign out")
}

// Which of these texts are in the browser's storage.
async function left_of(texts, tab) {
  const stored = await tab.stored()
  return texts.filter(text => stored.includes(text))
}

await play(async (browser, server) => {
  const tab = await browser.open_tab("/")
  await join(tab, server, "ann")
  await sign_out(tab)
  await sign_in(tab, "ida")
  await tab.press("Set an exercise")
  await tab.type("Title", "Meadow loop")
  await tab.type("Tolerance", "2")
  await tab.press("Set exercise")
  await tab.press("Add a course")

  const leg = ["143.1", "87.65"]
  await tab.type("Bearing of leg 1", leg[0])
  await tab.type("Distance of leg 1", leg[1])
  await until("the leg to be stored", async () => (await left_of(leg, tab)).length == 2)
  await sign_out(tab)
  assert.deepEqual(await left_of(leg, tab), [], "left after Ida signed out")
  await sign_in(tab, "ann")
  assert.deepEqual(await left_of(leg, tab), [], "left after Ann signed in")
})

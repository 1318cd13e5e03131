#!/usr/bin/env node
// Two people share a browser. A scene's tab only reads the storage of whoever is signed in, so it
// can't tell what the next person could find.
import assert from "node:assert/strict"
import { password, play, until } from "./support/chromium.mjs"

async function sign_in(tab, name) {
  await tab.type("Email", `${name}@example.com`)
  await tab.type("Password", password)
  await tab.press("Sign in")
  await until(`${name} to be signed in`, () => tab.run(() => document.querySelector(".shell") && !document.querySelector(":modal")))

  // The server draws their first screen before its script has come, and it's that which erases.
  await tab.shows("Sign out")
}

// Whether "Sign out" asks first is left to the scenes.
async function sign_out(tab) {
  await tab.press("Sign out")
  await until("the sign-out", () => tab.run(() => {
    document.querySelector("dialog.confirm .danger")?.click()
    return /Welcome to field camp|You're signed out/.test(document.body.innerText)
  }))
}

async function join(tab, server, name) {
  await tab.press("Create an account")
  await tab.type("Email", `${name}@example.com`)
  await tab.type("Name", name)
  await tab.type("Password", password)
  await tab.press("Join")
  await tab.type("Code", await until("the code", () => server.log().match(/\w{4}-\w{4}-\w{4}$/m)?.[0]))
  await tab.press("Join")
  await tab.shows("Sign out")
}

// As when a session runs out.
async function end_session(tab) {
  const { cookies } = await tab.send("Network.getCookies")
  for (const { name, domain } of cookies.filter(cookie => cookie.httpOnly)) {
    await tab.send("Network.deleteCookies", { name, domain })
  }
}

// Which of these texts are in the browser's storage, as seen from any of these tabs.
async function left_of(texts, tabs) {
  const stored = (await Promise.all(tabs.map(tab => tab.stored()))).join()
  return texts.filter(text => stored.includes(text))
}

async function fill_in(tab, fields) {
  for (const [label, text] of Object.entries(fields)) await tab.type(label, text)
}

function legs(length_label, ...figures) {
  return Object.fromEntries(figures.flatMap((leg, at) => {
    const [bearing, length] = leg.split("/")
    return [[`Bearing of leg ${at + 1}`, bearing], [`${length_label} of leg ${at + 1}`, length]]
  }))
}

const saved_course = legs("Distance", "11.5/41.25", "131.5/42.25", "251.5/43.25")

// Ida sets an exercise with a course, and Ann hands in a sheet.
async function set_up_camp(tab, server) {
  await sign_in(tab, "ida")
  await tab.follow("Set an exercise")
  await fill_in(tab, { "Title": "Meadow loop", "Tolerance": "2" })
  await tab.press("Set exercise")
  await tab.follow("Add a course")
  await fill_in(tab, saved_course)
  await tab.press("Save course")
  await tab.shows("Edit the course")
  await sign_out(tab)

  await join(tab, server, "ann")
  await tab.follow("Meadow loop", "Enter your loop")
  await fill_in(tab, { "Stride in meters": "1", ...legs("Paces", "0/5", "120/5", "240/5") })
  await tab.press("Hand in")
  await tab.shows("Correct it")
  await sign_out(tab)
}

// The links that lead to each form from the first screen, and what's typed there and not saved.
const typing = {
  ida: [
    [["Set an exercise"], { "Title": "Ridge loop", "Tolerance": "73.9" }],
    [["Meadow loop", "Edit the exercise"], { "Tolerance": "64.3" }],
    [["Meadow loop", "ann"], { "Comment to the student (optional)": "Leg 2 is reversed" }],
    [["Meadow loop", "Edit the course"], { ...legs("Distance", "143.1/87.65"), "Bearing limit (°)": "37.9" }],
  ],
  ann: [
    [["Meadow loop", "Correct it"], { "Stride in meters": "2.75", "Bearing of leg 1": "N47.5E", "Note to your instructor (optional)": "Boggy" }],
  ],
}

// Each way that someone's turn at the browser can end. `tab` has the last form that they typed in.
const endings = {
  async "signing out"({ tab }) {
    await sign_out(tab)
  },
  async "signing out in another tab"({ tab, other_tab }) {
    await sign_out(other_tab)
    await tab.shows("Welcome to field camp")
  },
  async "signing out with no connection"({ tab }) {
    await tab.set_offline(true)
    await sign_out(tab)
  },
  async "the next person's signing in over the form, once the session has run out"({ tab, next_person }) {
    await end_session(tab)
    await tab.run(() => dispatchEvent(new Event("online")))
    await tab.shows("Your session has ended.")
    await sign_in(tab, next_person)
  },
  async "the next person's signing in at another tab, once the session has run out"({ other_tab, next_person }) {
    await end_session(other_tab)
    await other_tab.visit("/")
    await sign_in(other_tab, next_person)
  },
}

await play(async (browser, server) => {
  const [tab, other_tab] = [await browser.open_tab("/"), await browser.open_tab("/")]
  await set_up_camp(tab, server)
  const leaks = []
  for (const [person, next_person] of [["ida", "ann"], ["ann", "ida"]]) {
    for (const [ending, end_turn] of Object.entries(endings)) {
      await sign_in(tab, person)
      const secrets = Object.values(saved_course)
      for (const [links, fields] of typing[person]) {
        await tab.follow("Exercises", ...links)
        await fill_in(tab, fields)
        const typed = Object.values(fields)
        await until(`${typed} to be stored`, async () => (await left_of(typed, [tab])).length == typed.length)
        secrets.push(...typed)
      }

      // IndexedDB and the other tab's storage are erased a few hundredths of a second later.
      const check = async when => {
        const is_erased = async () => (await left_of(secrets, [tab, other_tab])).length == 0
        await until("the erasing", is_erased, 5).catch(() => {})
        const left = await left_of(secrets, [tab, other_tab])
        if (left.length > 0) leaks.push(`${person}, after ${when}: ${left.join(", ")}`)
      }

      await other_tab.visit("/")
      await end_turn({ tab, other_tab, next_person })
      await check(ending)

      await tab.set_offline(false)
      await tab.visit("/")
      if (await tab.run(() => document.querySelector(".welcome") != null)) await sign_in(tab, next_person)
      await check(`${ending}, with ${next_person} at the first screen`)
      await sign_out(tab)
    }
  }

  assert.deepEqual(leaks, [])
})

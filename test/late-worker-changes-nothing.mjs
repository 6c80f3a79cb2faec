#!/usr/bin/env node
// The page carries on without the worker's script, and shows the same once that has come at last.
import assert from "node:assert/strict"
import { setTimeout as sleep } from "node:timers/promises"
import { inNewBrowser } from "./lib/browser.mjs"

const figures = ".served, .waiting, .bests dd"
const afterTrial = ["4 served", "1 traveler is waiting", "15 of 25", "none yet"]

await inNewBrowser(async (openTab, site) => {
  const tab = await openTab()
  await tab.enterTown()
  await tab.playTrialOf15()
  await tab.expectOnDisk(figures, afterTrial)

  const { promise: arrival, resolve: letArrive } = Promise.withResolvers()
  let requests = 0
  site.before = path => { if (path.includes("worker")) { requests++; return arrival } }
  await tab.enterTown()
  await tab.expectTexts(figures, afterTrial, 15)
  await tab.click("The trial by fog")
  await tab.expectTexts("figcaption", ["Traveler 6"], 5)
  assert.ok(requests > 0)

  letArrive()
  await sleep(2000)
  assert.deepEqual(await tab.texts("figcaption"), ["Traveler 6"])
  await tab.click("Leave the trial")
  assert.deepEqual(await tab.texts(figures), afterTrial)
})

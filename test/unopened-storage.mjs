#!/usr/bin/env node
// Nobody is offered as new, or for a trial, on the strength of storage that couldn't be read.
import assert from "node:assert/strict"
import { inNewBrowser } from "./lib/browser.mjs"

const requestedSteps = [400, 300, 284, 284, 247, 227, 316, 300, 261, 341, 300, 327]
const slicesMissing = "This browser wouldn't open its storage, so earlier slices may be missing."

async function serveRugAndTraveler(tab) {
  await tab.enterTown()
  await tab.expectTexts(".served", ["0 served"])
  await tab.freezeAt(400)
  await tab.click("Next request")
  await tab.click("Meet a new traveler")
  await tab.freezeAt(260)
  await tab.click("Next request")
  await tab.expectOnDisk(".served", ["1 served"])
}

// The panel says what's wrong, has no figure that depends on it, and has no way to a traveler.
async function expectGatesShut(tab) {
  await tab.expectTexts(".travelers:enabled", [])
  await tab.expectTexts(".served, .waiting, .bests", [])
  const [panel] = await tab.texts(".panel")
  assert.match(panel, /wouldn't open its storage, so your earlier progress may be missing/)
  assert.doesNotMatch(panel, /served|waiting|none yet|of 25|Traveler \d|never seen/)
}

await inNewBrowser(async openTab => {
  const tab = await openTab()
  await serveRugAndTraveler(tab)
  await tab.setStorageFault("open")
  await tab.enterTown()
  for (const step of requestedSteps) {
    await expectGatesShut(tab)
    await tab.freezeAt(step)
    await tab.click("Next request")
  }

  await tab.expectTexts(".score span", ["12 of 12 delivered", "36 of 36 stars"])
  await expectGatesShut(tab)
  assert.match((await tab.texts(".unsaved")).join(), /slices couldn't be saved/)

  await tab.setStorageFault("none")
  await tab.enterTown()
  await tab.expectTexts(".score span, .served", ["1 of 12 delivered", "3 of 36 stars", "1 served"])
  await tab.click("Meet a new traveler")
  await tab.expectTexts("figcaption", ["Traveler 2"])
})

// "Kept slices" has what this tab has frozen, and says both what's missing and what's unsaved.
await inNewBrowser(async openTab => {
  const tab = await openTab()
  await tab.enterTown()
  await tab.setStorageFault("open")
  await tab.enterTown()
  await tab.freezeAt(400)
  await tab.click("Kept slices")
  await tab.expectTexts("dialog p", [
    slicesMissing,
    "Your latest slices couldn't be saved, and will be lost if you leave or reload.",
  ])
  await tab.expectTexts("dialog li > :is(strong, small:last-child)", ["From a finger", "★★★ 100%"])
})

// Any one kind of record may be all that shows that a traveler has been met.
await inNewBrowser(async openTab => {
  const tab = await openTab()
  await serveRugAndTraveler(tab)
  for (const kind of ["slices", "meetings", "trials"]) {
    await tab.setStorageFault(kind)
    await tab.enterTown()
    await expectGatesShut(tab)
    await tab.click("Kept slices")
    await tab.expectTexts("dialog p", [
      kind === "slices" ? slicesMissing : "You've frozen 2 slices. The town throws nothing away.",
    ])
  }
})

// A read can fail later too, when another tab has saved. Whoever was on offer is then withdrawn.
for (const way of ["Meet a new traveler", "The trial by fog"]) {
  await inNewBrowser(async openTab => {
    const [tab, other] = [await openTab(), await openTab()]
    for (const each of [tab, other]) await each.enterTown()
    await tab.click(way)
    await tab.expectTexts("figcaption", ["Traveler 1"])
    await tab.setStorageFault("meetings")
    await other.click("Meet a new traveler")
    await other.click("Call the visitor")
    if (way === "The trial by fog") {
      await tab.expectTexts("figcaption, .seeking, .actions button", [])
      assert.match((await tab.texts(".panel"))[0], /wouldn't open its storage/)
      await tab.click("Leave the trial")
    }

    await expectGatesShut(tab)
  })
}

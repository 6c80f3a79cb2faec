#!/usr/bin/env node
// However each request for the worker's script ends, and whenever, the page waits for it only once.
import { setTimeout as sleep } from "node:timers/promises"
import { inNewBrowser } from "./lib/browser.mjs"

const refused = client => ({ client, tick: 30, verdict: "miscounted" })
const travelers = [1, 2, 3, 4, 5, 6, 7, 8].map(traveler => refused({ traveler }))

const endings = {
  "never answered": () => new Promise(() => {}),
  "fails after 3 s": () => sleep(3000).then(() => { throw Error("lost") }),
  "comes after 5 s": () => sleep(5000),
}

for (const [name, ending] of Object.entries(endings)) {
  console.log(name)
  await inNewBrowser(async (openTab, site) => {
    site.before = path => path.includes("worker") ? ending() : undefined
    const [tab, other] = [await openTab(), await openTab()]
    await other.send("Page.navigate", { url: `${other.address}icon.svg` })
    await tab.enterTown()
    await tab.expectTexts(".served", ["0 served"])

    // Each of the other tab's saves starts the counting again, and mustn't start the wait again.
    const keepsakes = [...travelers]
    const save = () => other.run(text => { localStorage.ledger = text }, JSON.stringify({ keepsakes }))
    await save()
    const saving = setInterval(() => keepsakes.unshift(refused({ citizen: "rug" })) && save(), 2000)
    try {
      // A wait for each traveler would take 24 s or more.
      await tab.expectTexts(".served, .waiting", ["0 served", "8 travelers are waiting"], 15)
    } finally {
      clearInterval(saving)
    }

    await tab.click("The trial by fog")
    await tab.expectTexts("figcaption", ["Traveler 9"], 5)
  })
}

console.log("a trial is the first to need it")
await inNewBrowser(async (openTab, site) => {
  site.before = path => path.includes("worker") ? endings["never answered"]() : undefined
  const tab = await openTab()
  await tab.enterTown()
  await tab.click("The trial by fog")
  await tab.expectTexts("figcaption", ["Traveler 1"], 10)
})

console.log("the counting and a trial both need it")
await inNewBrowser(async (openTab, site) => {
  site.before = path => path.includes("worker") ? endings["comes after 5 s"]() : undefined
  const tab = await openTab()
  await tab.enterTown()
  await tab.run(text => { localStorage.ledger = text }, JSON.stringify({ keepsakes: travelers }))
  await tab.enterTown()
  await tab.click("The trial by fog")
  await tab.expectTexts("figcaption", ["Traveler 9"])
  await tab.click("Leave the trial")
  await tab.expectTexts(".served, .waiting", ["0 served", "8 travelers are waiting"])
})

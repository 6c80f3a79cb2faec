#!/usr/bin/env node
// In every theme, the stars that are seen are the stars that were earned. This goes by the pixels.
import assert from "node:assert/strict"
import { inNewBrowser } from "./lib/browser.mjs"

const themes = [["active", "dark"], ["active", "light"], ["none", "dark"], ["none", "light"]]

async function inEachTheme(tab, check) {
  for (const [forced, scheme] of themes) {
    const features = [{ name: "forced-colors", value: forced }, { name: "prefers-color-scheme", value: scheme }]
    await tab.send("Emulation.setEmulatedMedia", { features })
    await tab.run(() => document.getAnimations().forEach(animation => animation.finish()))
    await check(`forced colors ${forced}, ${scheme}`)
  }
}

// For each match, how far each of its pixels is from its background in lightness, row by row.
async function inksOf(tab, selector) {
  const { data } = await tab.send("Page.captureScreenshot", { optimizeForSpeed: true })
  return tab.run(async (data, selector) => {
    const picture = await createImageBitmap(new Blob([Uint8Array.from(atob(data), it => it.charCodeAt(0))]))
    const pen = new OffscreenCanvas(picture.width, picture.height).getContext("2d", { willReadFrequently: true })
    pen.drawImage(picture, 0, 0)
    return [...document.querySelectorAll(selector)].map(element => {
      const box = element.getBoundingClientRect()
      const place = [box.x, box.y, box.width, box.height].map(it => Math.round(it * devicePixelRatio))
      const { data, width, height } = pen.getImageData(...place)
      const light = at => (data[4 * at] + data[4 * at + 1] + data[4 * at + 2]) / 3
      const all = Array.from({ length: width * height }, (_, at) => light(at))
      const background = all.toSorted((a, b) => a - b)[all.length >> 1]
      return Array.from({ length: height }, (_, y) =>
        Array.from({ length: width }, (_, x) => Math.abs(all[y * width + x] - background)))
    })
  }, data, selector)
}

// A star is solid if it has ink at its center of gravity.
function shapeOf(ink) {
  const inked = ink.flatMap((row, y) => row.flatMap((amount, x) => amount > 40 ? [[x, y]] : []))
  if (inked.length === 0) return "unseen"
  const [x, y] = [0, 1].map(axis => Math.round(inked.reduce((sum, it) => sum + it[axis], 0) / inked.length))
  return ink[y][x] > 40 ? "solid" : "hollow"
}

function expectStars(tab, within, earned) {
  return inEachTheme(tab, async theme => {
    const shapes = (await inksOf(tab, `${within} .stars > *`)).map(shapeOf)
    const expected = earned.flatMap(stars => [0, 1, 2].map(i => i < stars ? "solid" : "hollow"))
    assert.deepEqual({ theme, shapes }, { theme, shapes: expected })
    const labels = await tab.run(
      within => [...document.querySelectorAll(`${within} .stars`)].map(it => it.ariaLabel),
      within,
    )
    assert.deepEqual(labels, earned.map(stars => stars === 1 ? "1 star" : `${stars} stars`))
  })
}

// The timeline has to have clearly more ink with the element than without it.
function expectInTimeline(tab, selector) {
  const setVisibility = value => tab.run(
    (selector, value) => { document.querySelector(selector).style.visibility = value },
    selector,
    value,
  )

  return inEachTheme(tab, async theme => {
    const shown = (await inksOf(tab, ".timeline")).flat(2)
    await setVisibility("hidden")
    const hidden = (await inksOf(tab, ".timeline")).flat(2)
    await setVisibility("")
    const added = shown.filter((amount, i) => amount - hidden[i] > 40).length
    assert.ok(added > 200, `${selector} adds ${added} pixels, with ${theme}`)
  })
}

await inNewBrowser(async openTab => {
  const tab = await openTab()
  await tab.resize(800, 700, 2)
  await tab.enterTown()
  await expectStars(tab, ".errands", Array(12).fill(0))
  for (const [step, likeness, stars] of [[300, "72%", 0], [350, "80%", 1], [400, "100%", 3]]) {
    await tab.freezeAt(step, step === 300 ? "Call the visitor" : "Try again")
    await tab.expectTexts(".result .tally > :last-child dd", [likeness])
    await expectStars(tab, ".result", [stars])
  }

  await expectInTimeline(tab, ".threshold")
  await tab.click("Kept slices")
  await expectStars(tab, "dialog", [3, 1, 0])
  await tab.click("Close")
  await tab.click("Next request")
  await expectStars(tab, ".errands", [3, ...Array(11).fill(0)])

  await tab.playTrialOf15()
  for (const mark of [".needle", ".fogged"]) await expectInTimeline(tab, mark)
  await tab.click("See the summary")
  await tab.expectTexts("h2", ["15 of 25"])
  await expectStars(tab, ".rounds", [3, 2, 1, 3])
})

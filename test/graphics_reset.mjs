#!/usr/bin/env node
// The picture comes back after the browser's graphics crash, and no chase goes on without it.
import { check, until } from "./support/chromium.mjs"

// `meanwhile` runs once the crash has been asked for.
async function resetGraphics(browser, tab, meanwhile = () => {}) {
  await tab.run(`window.isBack = false
    document.querySelector("canvas").oncontextrestored = () => (isBack = true)`)
  await browser.send("Browser.crashGpuProcess")
  await meanwhile()
  await until("the graphics come back", () => tab.run("isBack"))
}

// A window that changes its size has all of its picture painted afresh.
async function checkIsWhole(tab, { width, height }) {
  const shown = await tab.picture()
  await tab.resize(width - 10, height)
  await until("the picture shrinks", async () => (await tab.picture()) !== shown)
  await tab.resize(width, height)
  await until("a fresh picture is the same", async () => (await tab.picture()) === shown)
}

async function startTheSump(tab) {
  await tab.click(`[aria-label="Burrow 4: The Sump"]`)
  await tab.click("#onward")
  await tab.play(2.1)
}

const desktop = { width: 1280, height: 810 }

await check("a reset pauses the chase, and it goes on with no smear", async browser => {
  const tab = await browser.open(desktop)
  await startTheSump(tab)
  await resetGraphics(browser, tab)
  await tab.shows("h2", "Paused")
  await checkIsWhole(tab, desktop)

  await tab.click("#onward")
  await tab.play(2.1)
  await tab.shows(".clock", "4.0 s")
  await checkIsWhole(tab, desktop)
})

// The phone's picture has the small map, unless its card is folded.
const phone = { width: 390, height: 800 }

const places = {
  "before a hike": tab => tab.click("nav .hike"),
  "in a pause": tab => startTheSump(tab).then(() => tab.press("p")),
  "with the card folded": tab => tab.click(".fold"),
  "at an ending": tab => tab.press(" ", 4).then(() => tab.shows("h2", "Snap!")),
}

for (const [place, goThere] of Object.entries(places)) {
  await check(`${place}, no pixel is changed by a reset, seen or unseen`, async browser => {
    const tab = await browser.open(phone)
    await tab.play(0.2)
    await goThere(tab)
    const before = await tab.picture()
    const hideAndReturn = () => browser.open().then(() => tab.send("Page.bringToFront"))

    // The first reset has a frame while the graphics are away, and the second has none.
    for (const meanwhile of [() => tab.picture(), hideAndReturn]) {
      await resetGraphics(browser, tab, meanwhile)
      await until("the picture is as it was", async () => (await tab.picture()) === before)
    }
  })
}

// This runs in the page. No crash takes the backdrop alone, so this does as the browser would.
function findBackdrop() {
  const draw = CanvasRenderingContext2D.prototype.drawImage
  CanvasRenderingContext2D.prototype.drawImage = function (backdrop, ...place) {
    window.wipeBackdrop = () => {
      backdrop.getContext("2d").reset()
      backdrop.dispatchEvent(new Event("contextlost"))
    }

    draw.call(this, backdrop, ...place)
  }
}

await check("it's the same if only the backdrop is lost", async browser => {
  const tab = await browser.open({ ...phone, prepare: `(${findBackdrop})()` })
  await startTheSump(tab)
  await tab.run("wipeBackdrop()")
  await tab.shows("h2", "Paused")
  await checkIsWhole(tab, phone)
})

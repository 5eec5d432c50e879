#!/usr/bin/env node
// What happens to a press in the moment that the page takes to get its saves back.
import { check, until } from "./support/chromium.mjs"
import { killAndReopen, letFirstSaveReachDisk, winFirstOfHike12 } from "./support/playing.mjs"

// This runs in the page. No database opens until `answer` is called.
function holdBackDatabases() {
  const answered = new Promise(resolve => (window.answer = resolve))
  const open = IDBFactory.prototype.open
  IDBFactory.prototype.open = function (...details) {
    const request = open.apply(this, details)
    request.addEventListener("success", event => {
      if (!event.isTrusted) return
      event.stopImmediatePropagation()
      answered.then(() => request.dispatchEvent(new Event("success")))
    })

    return request
  }
}

const slowly = { prepare: `(${holdBackDatabases})()` }
const pick = (tab, stretch) => tab.click(`[aria-label="Patch stretch ${stretch}"]`)
const keptHike = tab => tab.run(`Object.values(localStorage).find(it => it.includes("picks"))`)

check("a press on what a kill left doesn't replace what it took", async browser => {
  let tab = await browser.open()
  await winFirstOfHike12(tab)
  await letFirstSaveReachDisk()
  await tab.click("#onward")
  await pick(tab, 1)

  tab = await killAndReopen(browser, slowly)
  await pick(tab, 2)
  await tab.press("r")
  await tab.run("answer()")
  await tab.shows(".picks", "Picked: 2, 6")

  tab = await browser.open()
  await tab.shows(".picks", "Picked: 2, 6")
})

for (const answers of [true, false]) {
  const when = answers ? "once the storage answers" : "even if the storage never answers"
  check(`with no kill, an early press counts, and is saved ${when}`, async browser => {
    await winFirstOfHike12(await browser.open())
    let tab = await browser.open(slowly)
    const before = await keptHike(tab)
    await pick(tab, 2)
    await tab.shows(".picks", "Picked: 1, 6")
    if (answers) await tab.run("answer()")
    await until("the pick is saved", async () => (await keptHike(tab)) !== before)
    await tab.shows(".picks", "Picked: 1, 6")

    tab = await browser.open()
    await tab.shows(".picks", "Picked: 1, 6")
  })
}

// Helpers for the scripts. The chases are the ones that the page's tests play.
import { sleep } from "./chromium.mjs"

// Starts the chase, and then leaves the reel and holds it for these times in turn.
async function win(tab, turns) {
  await tab.click("#onward")
  await tab.play(0.1)
  for (const [turn, seconds] of turns.entries()) {
    await (turn % 2 ? tab.press(" ", seconds) : tab.play(seconds))
  }

  await tab.shows("h2", "You got your boot back!")
}

export async function winFrontPorch(tab) {
  await win(tab, [5, 1.2, 4.2, 1.3, 6.5])
}

export async function openHike12(tab) {
  await tab.click("nav .hike")
  await tab.run(`document.querySelector("input").select()`)
  await tab.send("Input.insertText", { text: "12" })
  await tab.press("Enter")
}

export async function winFirstOfHike12(tab) {
  await openHike12(tab)
  await win(tab, [14.1, 0.6, 7.5])
  await tab.shows(".clock", "22.1 s")
}

// Kills the browser five seconds from now, and opens the page again.
export async function killAndReopen(browser, options) {
  await sleep(5000)
  await browser.kill()
  browser.start()
  return browser.open(options)
}

// Chromium writes a site's first save to disk after five seconds, and then waits for a minute.
export function letFirstSaveReachDisk() {
  return sleep(6000)
}

export async function checkForgottenAfter(browser, wait) {
  let tab = await browser.open()
  await winFirstOfHike12(tab)
  await wait()
  await tab.press("r")

  tab = await killAndReopen(browser)
  await tab.shows("h2", "1. The Front Porch")
  await openHike12(tab)
  await tab.shows(".record", "Best: 1 burrow")
}

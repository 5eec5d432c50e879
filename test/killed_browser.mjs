#!/usr/bin/env node
// What's saved outlasts a browser that's killed five seconds later.
import { check } from "./support/chromium.mjs"
import {
  checkForgottenAfter, killAndReopen, letFirstSaveReachDisk, openHike12, winFirstOfHike12,
  winFrontPorch,
} from "./support/playing.mjs"

check("the stars, a hike and its record are all there after a kill", async browser => {
  let tab = await browser.open()
  await winFrontPorch(tab)
  await letFirstSaveReachDisk()
  await winFirstOfHike12(tab)
  await tab.click("#onward")

  tab = await killAndReopen(browser)
  await tab.shows("h2", "Hike 12, burrow 2 of 5")
  await tab.shows(".welcome", "Welcome back")
  await tab.shows(".picks", "Picked: 1, 2, 6")
  await tab.shows("nav small", "★★☆")
  await openHike12(tab)
  await tab.shows(".record", "Best: 1 burrow")
})

check("a hike that was left stays forgotten", browser => {
  return checkForgottenAfter(browser, letFirstSaveReachDisk)
})

check("the page opens at the first of the seven that isn't won, after a kill too", async browser => {
  let tab = await browser.open()
  await letFirstSaveReachDisk()
  await winFrontPorch(tab)

  tab = await killAndReopen(browser)
  await tab.shows("h2", "2. Short of Breath")
})

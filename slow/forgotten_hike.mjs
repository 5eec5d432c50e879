#!/usr/bin/env node
// This takes over two minutes. Run it with `stet build && SITE=site/tmp/site slow/forgotten_hike.mjs`.
import { check, sleep } from "../test/support/chromium.mjs"
import { checkForgottenAfter } from "../test/support/playing.mjs"

await check("a hike that's left two minutes after its win stays forgotten after a kill", browser => {
  return checkForgottenAfter(browser, () => sleep(120_000))
})

# Reviews

Of the bugs below, only the second review's 2 and 3 are still open. An old tab now catches up.

## 2027-01-09, at 1395980

I read the rules, the page's state and the saving, and played the built site in Chromium in real
time, by keys, mouse and emulated touch. I found three bugs, and none is in the rules of a chase.

These went right:

- 482 kept hikes from 25 numbers came back with their burrow, lace and clock. 382 of them were in a
  chase, at moments such as a tunnel's end or the tick before a loss.
- A hike was carried on after the Back button, a crashed tab and a browser that was quit. So was the
  same win, made twice with R between. A finished hike was forgotten.
- Eight unreadable saves left the stars alone, and the game played on with its storage blocked.
- Shortcuts did nothing behind the help, and odd hike numbers such as 007, +5 and 1e2 did no harm.
- In the rules alone, 0.3 s was enough for each of 538,250 warnings, in 720 chases with random wear.

I didn't try a real phone, another browser or the sound.

### Bugs

**1. A browser that's killed loses wins that were already saved, and their record.**

- Input: with nothing saved, win the first three burrows of hike 12 one after another. Mine took
  22.1, 38.4 and 17.8 s. Press "Next burrow", and wait 15 s on the card for burrow 4. Kill the whole
  browser with SIGKILL, and open the page again in the same profile.
- Right answer: "Hike 12, burrow 4 of 5", with a best of 3 burrows. README.md says that a hike is
  saved at each win, and that if the browser crashes it "comes back as it was last saved". The
  page's storage did show three wins just before the kill.
- What it did: it opened "Paused" at 34.9 s of burrow 2, with "Welcome back", and the saved best was
  1 burrow. Two wins were gone, with no warning. It was the same with the tab hidden for those 15 s,
  as when the player goes to another app. A run with four wins came back with three.

**2. A typed hike number is dropped if the chase is started from the reel or the picture.**

- Input: with nothing saved, press "Hike", and type 412 in "Hike number". Without Enter or Go, press
  "Hold to reel" or the picture. Then pause.
- Right answer: hike 412. README.md says that a typed number counts "when the field is left", and
  pressing "Start" there does play hike 412.
- What it did: it played hike 1, and the pause says "Hike 1, burrow 1 of 5". The chase itself shows
  no hike number to give that away. Seen by mouse at 1280x810, and by touch at 390x800 and 320x568.

**3. A player who's still pumping by finger or by Enter skips the patches.**

- Input: at 390x800 or 320x568, start hike 12, wait 14.1 s, and reel for 0.6 s. From 21.7 s on, keep
  tapping the middle of the picture, 42 pixels above its bottom edge, about twice a second. Or, at
  1280x810, keep pressing Enter with the focus on "Hold to reel".
- Right answer: the patches can still be picked. README.md says that a win has a card of its own "so
  a player who's still pumping doesn't skip them". Pumping Space does stay on that card.
- What it did: one press took "Next burrow", and the next took "Start". Within 3 s of the win,
  burrow 2 was running with the offered picks patched, which can't be undone. On those two phones,
  a plain double tap on "Next burrow" does it too.

### For the owner to decide

README.md names both of these gaps, but each can cost a player wins with no warning.

- **An old tab can erase a hike that has gone further.** Leave one tab on burrow 2 of hike 12, and
  play on to burrow 5 in another. Back in the old tab, one pick replaces the four kept wins with
  one. Choosing one of the seven there forgets the hike altogether. An old tab's
  pick also brings back a hike that was left by R. Should a tab that's behind catch up first?
- **A full storage can lose a win with no notice.** Win burrow 1 of hike 12, fill the site's
  storage, and win burrow 2. The card says "You won 2 of 5" and no notice comes, but a reload goes
  back to burrow 2. Should the player be told that the hike wasn't saved?

## 2027-01-09, at 66a4092

I looked where the review above didn't: the canvas, the layout, the sound, the digging as JavaScript,
and the seven's endings. I played the released site in Chromium, and found four more bugs. None is in
the rules of a chase, and none loses saved results. The bugs above are still open, since no code has
changed.

These went right:

- As JavaScript, all 4,995 burrows match their fingerprint, and the tests of rules/ and levels/ pass.
- A random player began 294 chases in the page, in the seven and in hikes' first burrows. 201 ended
  within two minutes of play, with all five endings among them. Nothing panicked, no wear healed, and
  the limit, the snapped stretch and the stars always agreed with the dashboard.
- With a mouse, every button was on the screen and uncovered, on six cards at 375 sizes from 320
  by 560 up, either way round. With touch, see bug 2.
- The browser's own audio gave a signal after a first press that was a hold, and none while muted.
- Two fingers, two mouse buttons and turning the phone in a hold never left the reel stuck. With all
  999 hikes finished, "Hike" opened hike 1.

I didn't try a real phone or another browser, and I didn't listen. "Touch" is Chromium's emulation.

### Bugs

**1. The burrow vanishes if the browser resets its graphics, and the chase goes on without it.**

- Input: at 1280x810, start The Sump, and pause after 2 s. Restart the browser's GPU process, as a
  driver's reset or a phone that's short of memory can. I sent DevTools' `Browser.crashGpuProcess`.
  The canvas gets `contextlost` and then `contextrestored`. Resume.
- Right answer: the picture as it was. SPEC.md has the chase in a cutaway burrow, and the player
  steers by its tunnels and rocks.
- What it did: the sky, soil, tunnels, rocks, dens and exit were gone. The marmot and the lace smeared
  across a dark screen, signs stayed after their fork was passed, and the clock ran on. R didn't bring
  the burrow back, though opening another burrow or reloading did. It was the same with the canvas
  drawn in software or by the GPU, and at 390x800 in a kept hike whose tab was hidden for the reset.
  There a loss would end the hike.

**2. With a touch screen, the dashboard doesn't fit a small phone on its side.**

- Input: open the page at 568x320 or 560x320 with touch on, so that `(pointer: coarse)` matches. Then
  win a hike's first burrow, and go on to the patches.
- Right answer: it all fits, as it does with a mouse. README.md says that "the dashboard fits phones
  from 320 by 560 up, either way round", and that a stretch to pick is at least 24 pixels each way.
- What it did: the page is 334 pixels high, and scrolls. The foot of every stretch is cut off, and the
  marks that show which stretches are on a rock are wholly off the screen. At the patches, stretches
  13 to 24 show 20 of their 26 pixels, which cuts into what they hold. At 740x360 the top bar also
  grows to 747 pixels wide, and off the screen, once the clock reads 10.0 s.

**3. On a low phone, the advice hides a sign just as the marmot comes to its fork.**

- Input: at 568x320, 560x320 or 667x331 with touch, start Short of Breath, and do nothing for 9.5 s.
- Right answer: all three signs can be read, as at 640x360. A loss's card says that the signs "show
  what it takes to turn it". README.md names only the marmot and a warning's ring as covering one.
- What it did: the line of advice lay over "slack, winded", the sign for the only way out. It stayed
  there from 8.4 s until the marmot took the fork at 11.2 s. With a mouse at 568x320, it hid the top
  half of the words.

**4. A wrong hike number isn't refused if "Start" is pressed next.**

- Input: with nothing saved, press "Hike", type 1000 in "Hike number", and press "Start".
- Right answer: "Type a whole number from 1 to 999.", where it can be read. The ticket for hikes says
  that anything else "is refused with a message", and README.md says that a typed number counts when
  the field is left.
- What it did: it played hike 1, as it did for "41 2". By mouse, the message showed only for the
  0.1 s that the button was down. By touch at 390x800, it was never drawn. This is near bug 2 above,
  but there the number is good and "Start" works.

### For the owner to decide

Nothing promises either of these, but each makes the game hard to play for someone with poor sight.

- **High contrast blanks the gauges.** With `forced-colors: active`, the bars for strength and tension
  aren't drawn, and nor is the wear in the strip of stretches. The figures and the limit's line stay.
  Should the game support it?
- **Large text pushes the limit off a phone.** With the browser's font size at 24, in a 390x664 window, the
  limit's figure, stretches 1 and 2 and part of "Hike" are off the screen. At 20, only 320x568
  overflowed, of six sizes. Should the dashboard fit with larger text?

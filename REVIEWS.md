# Reviews

## 2027-01-09, at 1395980

I read the rules, the page's state and the saving, and played the built site in Chromium in real
time, by keys, mouse and emulated touch. I found three bugs, and none is in the rules of a chase.

These went right:

- 482 kept hikes from 25 numbers came back with their burrow, lace and clock. 382 of them were in a
  chase, at moments such as a tunnel's end or the tick before a loss.
- A hike was carried on after the Back button, a crashed tab and a browser that was quit. So was the
  same win, made twice with R between. A finished hike was forgotten.
- Eight unreadable saves left the stars alone, and the game played on with its storage blocked.
- Shortcuts did nothing behind the help, and odd hike numbers such as 007, +5 and 1e2 did no harm.
- In the rules alone, 0.3 s was enough for each of 538,250 warnings, in 720 chases with random wear.

I didn't try a real phone, another browser or the sound.

### Bugs

**1. A browser that's killed loses wins that were already saved, and their record.**

- Input: with nothing saved, win the first three burrows of hike 12 one after another. Mine took
  22.1, 38.4 and 17.8 s. Press "Next burrow", and wait 15 s on the card for burrow 4. Kill the whole
  browser with SIGKILL, and open the page again in the same profile.
- Right answer: "Hike 12, burrow 4 of 5", with a best of 3 burrows. README.md says that a hike is
  saved at each win, and that if the browser crashes it "comes back as it was last saved". The
  page's storage did show three wins just before the kill.
- What it did: it opened "Paused" at 34.9 s of burrow 2, with "Welcome back", and the saved best was
  1 burrow. Two wins were gone, with no warning. It was the same with the tab hidden for those 15 s,
  as when the player goes to another app. A run with four wins came back with three.

**2. A typed hike number is dropped if the chase is started from the reel or the picture.**

- Input: with nothing saved, press "Hike", and type 412 in "Hike number". Without Enter or Go, press
  "Hold to reel" or the picture. Then pause.
- Right answer: hike 412. README.md says that a typed number counts "when the field is left", and
  pressing "Start" there does play hike 412.
- What it did: it played hike 1, and the pause says "Hike 1, burrow 1 of 5". The chase itself shows
  no hike number to give that away. Seen by mouse at 1280x810, and by touch at 390x800 and 320x568.

**3. A player who's still pumping by finger or by Enter skips the patches.**

- Input: at 390x800 or 320x568, start hike 12, wait 14.1 s, and reel for 0.6 s. From 21.7 s on, keep
  tapping the middle of the picture, 42 pixels above its bottom edge, about twice a second. Or, at
  1280x810, keep pressing Enter with the focus on "Hold to reel".
- Right answer: the patches can still be picked. README.md says that a win has a card of its own "so
  a player who's still pumping doesn't skip them". Pumping Space does stay on that card.
- What it did: one press took "Next burrow", and the next took "Start". Within 3 s of the win,
  burrow 2 was running with the offered picks patched, which can't be undone. On those two phones,
  a plain double tap on "Next burrow" does it too.

### For the owner to decide

README.md names both of these gaps, but each can cost a player wins with no warning.

- **An old tab can erase a hike that has gone further.** Leave one tab on burrow 2 of hike 12, and
  play on to burrow 5 in another. Back in the old tab, one pick replaces the four kept wins with
  one. Choosing one of the seven there forgets the hike altogether. An old tab's
  pick also brings back a hike that was left by R. Should a tab that's behind catch up first?
- **A full storage can lose a win with no notice.** Win burrow 1 of hike 12, fill the site's
  storage, and win burrow 2. The card says "You won 2 of 5" and no notice comes, but a reload goes
  back to burrow 2. Should the player be told that the hike wasn't saved?

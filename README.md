# Reeling In the Marmot

A marmot has dragged your boot underground, and you still have the lace. Play it like a fish through
seven burrows, and steer it out of an exit before it gets to a den, snaps the lace or takes it all.

It's a one-button game on a 2D canvas, written in Stet. Stet's pages are experimental, and this one
has only been tried in Chromium.

    stet run --watch    # serves it at http://127.0.0.1:8080 (needs Node 22.15 or later)
    stet prove          # proves the rules
    stet test           # runs the tests, some of them in Chromium
    stet release        # writes the site to site/dist

## How to play

Hold **Space**, the button or the picture to reel in, and let go to give slack. **P** pauses, **R**
starts again, **M** turns the sound off and **H** shows the help.

| At a fork, if | the marmot takes |
|-|-|
| the lace is tight (a tension of 30 or more) | the straightest way, which is furthest from the pull |
| it's slack, and the marmot is fresh (a strength of 40 or more) | the lowest way |
| it's slack, and the marmot is winded | the highest way |

Sprinting against the lace tires the marmot, and resting on a slack lace revives it. After a wrong
turn, haul it back past the fork and it chooses again.

The lace has 24 stretches, numbered from the boot, and a new one holds a tension of 100. Each rock
frays the stretch that's on it, and faster the tighter you pull. Every stretch that's off the reel
bears the whole tension, so the weakest sets the red line on the gauge.

A win earns a star, with one more for speed and one for sparing the lace. The browser keeps your
best results.

The brief left some things open, and these are this game's answers. The marmot runs each tunnel one
way only. The boot won't come back out of the entrance. There's no chance in a chase, so the same
presses give the same result.

## The rules that it keeps

These are **proved** for every tick of a chase, in any burrow and whatever the player does. The
proofs are about calls that return, and don't rule out a panic.

- **The lace follows the tunnels that were traveled.** Its route is an unbroken chain of the
  burrow's tunnels, from the entrance to the boot. It only gains the tunnel that the marmot chose on
  reaching the end of the last one, and only loses tunnels from the marmot's end.
- **Each fork is chosen from the tension and the marmot's strength,** as in the table above. Working
  out which way is straightest or steepest from a burrow's drawing is only tested.
- **Wear stays with its own stretch.** It never heals. A stretch only gains wear while it's on a
  rock, and always does if it slides over one, until it's worn through. How much it gains, and which
  length of lace has which number, are only tested.
- **Only an overloaded stretch snaps.** A stretch that snapped was off the reel, under more tension
  than it holds, and a chase never goes on with such a stretch. Letting go never raises the tension,
  and a lace with no tension never snaps. Working out which stretches are off the reel is only tested.
- The boot only comes back by an exit, and nothing changes once a chase is over.

It's also proved that only a win earns stars, and that adding a result never makes a record worse.

These are **only tested**.

- The marmot's speed, moods and tiring, the hauling, the advice, and losing to a den or an empty reel.
- Every burrow can be won, and with three stars, by a stand-in player that decides four to ten times
  a second. None is won by doing nothing, or by holding on.
- What the page draws and says, its controls, its saved stars and its layout on a phone. The tests
  read back the gauges, the cards and some of the canvas's pixels.
- Which sounds are called for. Nobody has listened to them, and no person has tried the difficulty.

## The code

It's all in site/src.

| | |
|-|-|
| rules/ | The game's rules and their claims, in whole numbers. Start at chase.stet |
| levels/ | The seven burrows, and how a plan becomes tunnels |
| geometry/ | Vectors and curves |
| picture/ | All that's drawn on the canvas. Start at scene.stet |
| game.stet, controls.stet | The page's state, and the keys and pointers that change it |
| The other files | The views, and the sound |

The page uses Stet's look, icons, dialog, tooltips and shortcuts. Space is handled by hand, since a
shortcut has no way to be held down. The cards before and after a chase aren't dialogs, because a
dialog is modal, and the player needs to see the burrow and to take hold of the reel behind the card.

# Reeling In the Marmot

A marmot has dragged your boot underground, and you still have the lace. Play it like a fish, and
steer it out of an exit before it gets to a den, snaps the lace, takes it all or gets stuck. There
are seven burrows to win stars in, and 999 hikes, each of five more burrows on one lace.

It's a one-button game on a 2D canvas. It's written in Stet, and runs in the browser with no server
of its own.

## Running and playing it

    stet run --watch    # serves it at http://127.0.0.1:8080 (needs Node 22.15 or later)
    stet prove          # proves the rules
    stet test           # runs the tests, some of them in Chromium
    stet test --scripts # also runs those in test/, which kill and crash a real Chromium
    stet release        # writes the site to site/dist

Hold **Space**, the button or the picture to reel in, and let go to give slack. **P** pauses and
resumes, **R** starts again, **M** turns the sound off or on, and **H** shows the help. On a small
screen, **See burrow** folds away the card before a chase or in a pause.

To win The Front Porch, you need the lace to be tight at both of its forks. Try this, with an eye on
the clock at the top:

1. Choose burrow **1**, press **Start**, and let the marmot run.
2. Hold Space from 4.9 s to 6.1 s. The "tight" sign lights up, and the marmot bolts straight on.
3. Hold Space again from 10.7 s to 11.9 s, for the second fork.
4. Let it run out of the exit. You have your boot back at 17.9 s, with all three stars.

If you're a tenth of a second out you'll still win, though it may cost a star.

## The rules

### What must always hold

- The lace follows the tunnels that the marmot has traveled.
- The marmot chooses each fork from the tension and its strength. There's no chance in a chase, so
  the same presses give the same result.
- Wear stays with its own numbered stretch, through a chase and through a whole hike. Only a patch
  takes any away: from a picked stretch, between chases, three at most.
- Only an overloaded stretch snaps.
- The seven burrows always start with a new lace, and no hike changes their stars or times.
- A hike's number always gives the same five burrows.
- Every hike can be finished with the patches as offered, by a player who leaves a quarter of a
  second between one press or release and the next.
- A hike's first chase never starts unless it's in the hike whose number is in the field.
- Time away from the page never counts toward a hike's time.
- A tab that has fallen behind on a hike never takes back a win in it.
- A browser that's killed 5 s or more after a save never takes back a star, a time, a record or the
  kept hike, and never brings back a hike that was forgotten.
- Keeping or forgetting a hike never loses a star or a record, and what older versions saved still
  loads.

### A chase

| At a fork, if | the marmot takes |
|-|-|
| the lace is tight (a tension of 30 or more) | the straightest way, which is furthest from the pull |
| it's slack, and the marmot is fresh (a strength of 40 or more) | the lowest way |
| it's slack, and the marmot is winded | the highest way |

Sprinting against the lace tires the marmot, and resting on a slack lace revives it. It runs each
tunnel one way only. After a wrong turn, haul it back past the fork and it chooses again. The boot
won't come back out of the entrance.

The lace has 24 stretches, numbered from the boot, and a new one holds a tension of 100. Each rock
frays the stretch that's on it, and faster the tighter you pull. Every stretch that's off the reel
bears the whole tension, so the weakest sets the red line on the gauge.

"Let go!" warns of a stretch that's close to snapping. Let go within 0.3 s of its start and stay off
until it clears, and you won't snap a stretch that held 35 or more when it began. A weaker one may
go sooner than that. The warning never comes with more than 35 points to spare.

You win when the marmot comes out of an exit. You lose if it reaches a den, if the lace snaps or if
all of the lace runs out. You also lose as soon as it's at the back of a dead end, and the lace holds
less than 30 and can't move it. A lace that holds 30 or more plays on, however hard the haul.

A win in one of the seven earns a star, with one more for speed and one for sparing the lace.

### A hike

A hike is five burrows in a row on one lace, and any loss ends it. It earns no stars, and the clock
shows one chase at a time.

**Hike** opens the lowest of the 999 that's unfinished, or 1 if none is. To play another, type its
number on the first card. The number counts at Enter or **Go**, when you leave the field, and however
you start the chase. Anything but a whole number from 1 to 999 is refused, so the chase won't start,
and the card says why. Typing there never reels or sets off a shortcut.

Each burrow has one exit and at least one den, and its tunnels touch only where they fork or join.
In the five in turn, any way out passes at least 1, 2, 2, 3 and 3 forks, and 1, 2, 2, 3 and 4 rocks.
Each hike has a fork that needs a tight lace, one that needs a fresh marmot and one that needs a
winded one, meaning that every way out passes that fork and nothing else will do there. No burrow
asks for a fresh marmot after a winded one, and none is won by doing nothing or by holding on. About
a third run from right to left.

The first chase has a new lace, and each later one has it as the last win left it. A win has a card
of its own, and after that you may pick up to three worn stretches on the dashboard, by a click, a
tap or Enter. The three most worn start out picked, and the lower number wins a tie. As the chase
starts, a patch makes each pick new. Unused patches aren't saved up.

After **Next burrow**, the chase can't be started until **Start**, the reel, the picture, Space and
Enter have all been left alone for 0.7 s, so that a player who's still pumping doesn't skip the
patches. That counts from the last release, and includes Enter on a stretch. **Start** looks
unavailable until then, and a press that's ignored never starts the chase. Picks work at once.
Pumping with gaps of 0.7 s or more can't be told from a real press, and does start it.

### What the browser keeps

The browser keeps your best stars and time in each of the seven. For each hike it keeps a record of
the most burrows won, and of the best total time of the five chases. It also keeps one hike for you
to carry on with:

- **A hike is kept from its first win on.** It's saved at each win, pick, start and pause, as the
  page is left, and every second of a chase. A win counts at once, so a reload on its card leads to
  the next burrow.
- **It's forgotten as soon as it's finished, lost or left.** You leave it by opening one of the
  seven, by pressing **Hike**, or by **R** or **Start again**, which go back to its first card.
- **The page opens where the kept hike had got to,** with your lace, your picks and your time so far.
  The card says "Welcome back", and the clock is stopped until you go on. A chase that was under way
  comes back paused just where it was, since starting it over would take away wear without a patch.
  If no hike is kept, or it can't be read, the page opens at the first of the seven that you haven't
  won, or at burrow 1 if you've won them all.
- **After a kill, the page takes a moment to get its saves back.** It saves nothing until then, or
  for 10 s if the browser doesn't answer. If it had opened with the wrong hike, it then shows the
  right one, and drops any presses from that moment.
- **Each tab plays its own copy of a hike,** even one that another tab has finished, lost or left.
  The one that was played last is kept, and a tab only forgets the hike that it's on.
- **A tab catches up if the kept hike has its number and more wins.** As soon as it's seen, it shows
  what a reload would. If it only finds out as it's pressed, that press does nothing else. So
  choosing the number of a hike that another tab has kept carries on with it, at Enter, **Go** or a
  start, but not as you leave the field.

### The picture and the sound

The lace and its tags never cover a sign's words, though the marmot and a warning's red ring can.

If the browser resets its graphics, the chase pauses, and can't be started or resumed until they're
back. The whole picture then returns as it was.

While the browser has the sound suspended, each press or release asks it to resume, and nothing is
played or saved up.

## Known limits

- With touch, the page is too tall at 568 by 320, and too wide at 740 by 360 once the clock reads
  10.0 s.
- On the lowest phones, the advice can cover a sign.
- A full storage can lose a hike's win with no notice. The hike then comes back as it was last saved.
- High contrast blanks the gauges' bars, and large text can overflow a phone.
- Stet's pages are experimental, and this one has only been tried in Chromium.

## What's proved, and what's only tested

All of the proofs share three gaps:

- They don't rule out a panic, and they assume that Stet's experimental pages run the code as it's
  written.
- That the page uses each rule at the right moment is only tested. For instance, it has to patch
  once as a chase starts, record each win at once, give the seven a new lace, and save, open and
  forget the kept hike when it should.
- They don't say that the browser holds on to what's saved. That's only tested.

### Proved of a chase

These hold in any burrow, whatever the player does. A tick is a hundredth of a second.

- **The lace follows the tunnels that were traveled.** Its route is an unbroken chain of the
  burrow's tunnels, from the entrance to the boot. It gains a tunnel just when the marmot runs into
  it, and loses one just when the marmot is hauled back out of it.
- **The boot never jumps.** In a tick it goes at most 1.05 pixels forward or 1.3 back. It only goes
  forward in a sprint, and only back under more tension than the marmot's pull, which is at least
  20. It does go at the marmot's pace, unless it meets a tunnel's end or wedges by the entrance. The
  exact figures for that pace and pull aren't proved.
- **Each fork is chosen from the tension and the marmot's strength,** as in the table above. Working
  out a tunnel's direction from a burrow's drawing is only tested.
- **Wear stays with its own stretch,** and each hundred pixels from the boot has the next number.
  Wear never heals. A stretch only gains any while it's on a rock, and always does if it slides over
  one, until it's worn through. Every rock wears it alike, and a harder pull over the same distance
  never wears it less. The amount of wear is only tested.
- **Only an overloaded stretch snaps.** A stretch that snapped was off the reel, under more tension
  than it holds, and a chase never goes on with such a stretch. Reeling tightens a slack lace,
  letting go slackens it, and a lace with no tension never snaps.
- **A sprint tires the marmot,** and it regains strength only between sprints on a slack lace, where
  it always does until it's full. It never goes from a rest to a sprint without bracing. The rates,
  and how long each mood lasts, are only tested.
- **A chase ends when it should.** The boot only comes back by an exit, and always does there unless
  the lace snaps. It's only lost to a den in a den, or to an empty reel with all of the lace out, and
  no chase goes on from either. Nothing changes once it's over.
- **It's only called stuck when it can't be won.** A chase ends as stuck at the back of a dead end,
  once a stretch that's off the reel holds less than 30 and can't move the marmot. Playing on could
  only snap the lace or leave it stuck. A stretch has to be over a fiftieth of a pixel off the reel
  to count, and it's tested that this makes no difference in the seven or in any hike.
- **Stars are earned.** Only a win gets any, with one more for each goal that it meets. Adding a win
  to the records keeps the better stars and the better time, and leaves other burrows alone.

### Proved of a hike

- **The lace carries over.** A hike starts with a new lace. Adding a win keeps each stretch's wear
  as that chase left it, and adds the chase's time. A chase starts with the wear of the lace that
  it's given, a fresh marmot and no tension.
- **A patch only mends what's picked.** The lace for the next chase has the picked stretches new and
  the rest as they were, and never more than three are changed.
- **The picks are fair.** After a win, the three most worn stretches start out picked, and the lower
  number wins a tie. A pick is refused just when it's a fourth or its stretch has no wear, and can
  always be taken back. Picking changes no wear, and no other pick.
- **A new result never worsens a record.** It keeps the most wins and the better time, and leaves
  other hikes alone. Only five wins give a time. The hike that's offered is the lowest with no time,
  or 1.
- **Older results still count.** Merging an older version's stars and records with newer ones loses
  no star, win or best time from either.
- **A save has the whole hike.** There's something to save just when a hike has one to four wins and
  isn't lost. The save has its lace, picks and time, and all of any chase that's under way, and its
  text reads back as the same hike and chase.
- **A tab looks before it acts.** No press starts or resumes a chase, picks a stretch, or opens a
  hike's first or next burrow, unless the tab has looked for a kept hike that's ahead and hasn't
  caught up with one. The same goes for deciding to forget the kept hike. That it finds such a hike,
  and that no other save replaces one, is only tested.

### Proved of what the player is told

- **No sign lies.** Whenever a sign's words are true at its fork, the marmot takes the way that the
  sign is for. A sign is lit just while its words are true, and the arrows only go down its way.
  Its words are written on top of the lace and its tags, apart from the tag that a warning rings.
  Hanging each sign in the right tunnel is only tested.
- **The lace is painted as it's laid out.** Each stretch is drawn through all of its points, in the
  color for its own wear, and each tag has its own stretch's number. Laying those points and tags
  along the tunnels is only tested. A stretch that the advice warns of has its number ringed, on top
  of the marmot. A snap is labeled with the stretch that snapped.
- **The advice is true.** What it foretells at a fork is what the marmot would do if it were there
  now, and it never mistakes an exit, a den or a dead end for another.
- **There's a warning whenever a stretch is close to snapping,** and it names such a stretch. Close
  means that there's tension within 15 points of what it holds. That counts the lace that's out, and
  the next stretch on the reel unless the marmot is resting. A warning comes sooner if the game works
  out that holding on for 0.34 s would snap the stretch, but never with more than 35 points to spare.
  Working that out is only tested.
- **A warning comes before a snap,** unless the lace had no tension a tick earlier, or the stretch
  lost over 10 points in that tick. That it comes in time to let go is only tested.

The signs and the advice both depend on finding the next fork, exit, den or dead end on the marmot's
way, and that's only tested. So is the advice's wording. The proofs about painting say what the game
asks to have drawn, and not how that looks or what else is painted over it.

### Only tested

- A warning leaves 0.3 s to answer it, for a stretch that held 35 or more. The tests draw wear and
  play at random, in the seven and in a sample of the hikes. The game's other 0.04 s allows for a
  screen that draws 30 frames a second, so a slower one can leave less time. A lace that holds 90 or
  more gets no early warning.
- The lace lies where it should. In the seven and a sample of the hikes, each stretch is within 2.5
  pixels of the middle of its own part of the route when it's tight, and between the walls when it's
  slack.
- The signs at every fork of the seven match a table that was written by hand, and those of every
  hike match its waypoints. No tunnel takes the lace over the words DEN or EXIT.
- Each of the seven can be won, and with three stars, by a stand-in player that decides four to ten
  times a second. None is won by doing nothing, or by holding on. The example above is played too.
- All 4,995 burrows of the hikes are checked one by one, for their exits, dens, forks and rocks, for
  what their forks need, and that their tunnels keep apart and they aren't won by doing nothing or by
  holding on. A fingerprint pins their tunnels and rocks.
- All 999 hikes are finished with the patches as offered. The stand-in player leaves 0.25 to 0.3 s
  between decisions, and may try a burrow in many ways before one wins.
- The canvas is checked by reading its pixels: the lace and the signs in one burrow each, the small
  map, and the rocks, dens and exits of the seven and of two burrows in hikes. No test reads a word
  there. They tell the signs apart by their lengths, and the tags by where two digits begin.
- A reset of the graphics pauses the chase and changes no pixel. A script crashes a real Chromium's.
- Pumping doesn't skip the patches, with each way to start a chase following each other.
- Page tests read back the gauges, the cards, the help, the controls, the clock, a hike's number and
  the saved results.
- Reloads add nothing to a hike's time and change nothing in a chase. The stars and records outlast
  a hike that's kept, forgotten or unreadable, and older versions' saves load.
- Several tabs behave as the rules say, and a tab that's behind catches up at each press.
- Every kind of save is out of a kill's reach. Scripts kill a real Chromium, also with its storage
  slow to answer. The page knows that its saves are back when Stet's storage first answers for a
  file. Stet doesn't promise that order, so test/slow_storage.mjs checks it.
- With a mouse's layout, the dashboard fits phones from 320 by 560 up, either way round, and a
  stretch to pick is at least 24 pixels each way. On six of them, one press shows all of each of the
  seven, and of hike 999's last burrow, with nothing over it and the clock stopped.
- A picture that's too small for the burrow has a map, which moves aside for the boot and the signs
  near it. In a tiny window it's left out while there's no room for it.
- The right sounds are called for. With a stand-in for the browser's audio, mute silences them, and
  every press and release asks suspended sound to resume.

Nothing checks the purely decorative drawing, such as the hiker and the flying fluff. Nobody has
listened to the sounds, and no person has tried the difficulty. No test times the digging. Measured
once, the slowest of the 4,995 burrows took 0.18 s as JavaScript, on a desktop processor.

## The code

The game is all in site/src, and a file's tests are beside it. test/ has the scripts, and slow/ has
one that takes over two minutes.

| Where | What it has |
|-|-|
| rules/ | The game's rules and their claims, in whole numbers. Start at chase.stet. bookmark.stet says what's kept of a hike, which makes a hike and a chase saved types |
| levels/ | The seven burrows, and how a plan becomes tunnels |
| digging/ | How a hike's burrows follow from its number. Start at hikes.stet. Nearly any change here gives every number new burrows |
| geometry/ | Vectors and curves |
| picture/ | All that's drawn on the canvas. Start at scene.stet. strands.stet and signposts.stet lay out the lace and the signs without a canvas, so that tests can measure them |
| game.stet | What's being played, and how it stands |
| presses.stet | All that the player can ask of the game. A new key or button goes through its `perform` |
| controls.stet, grips.stet | The keys and pointers, and which of them are held |
| frames.stet | The loop that runs a chase, and its pause and its end |
| trailhead.stet | The number that's typed on a hike's first card |
| lull.stet | The wait for the player to stop pumping, after "Next burrow" |
| opening.stet | How the page opens, and its wait for what a kill took |
| saves.stet | The stars, the records and the kept hike in the browser's storage, with older versions' saves |
| keeper.stet | When a hike is kept or forgotten, and how an old tab catches up |
| cues.stet, sound.stet, speaker.stet | When a sound is called for, its tones, and the port that plays them |
| app.stet and the other .stet files | The views. stage.stet has the canvas, and knows when its picture is lost |
| playing.tests, hiking.tests | The helpers that the page's tests share |
| rules/samples.tests | Small burrows, wins and hikes for tests to start from |

The page uses Stet's look, icons, dialog, tooltips and shortcuts. Space is handled by hand, since a
shortcut has no way to be held down. The cards before and after a chase aren't dialogs, because a
dialog is modal, and the player needs to see the burrow and to take hold of the reel behind the card.
The folded view doesn't use extra/zoomable, since a press on the picture reels in and can't also pan.
A refused pick doesn't use widgets/toasts, since a toast would sit over the stretches or the reel,
and stay there into the chase.

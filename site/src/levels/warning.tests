// Whether "Let go!" comes in time for a person, in the game's own burrows.
import ../digging/hikes { burrow_of }
import ../rules/burrow { point }
import ../rules/chase { Chase, weaken }
import ../rules/hike { HikeNumber }
import ../rules/lace { Stretch }
import ../rules/outlook { is_straining }
import ../rules/samples { tunnel }
import ./level { Level, Plan }
import ./plans { front_porch, old_warren, plans, sump }

// Holds from the start, lets go 0.3 s after each warning begins, and holds again at no tension.
// Gives the chase as it is after a minute.
fn play_as_told(plan: Plan) -> Chase {
  var chase = Chase(Level(plan).tunnels)
  var was_warned = false, is_reeling = true
  var lets_go_at: Int? = none
  while chase.outcome is none and chase.ticks < 6000 {
    chase.tick(is_reeling)
    is_warned = is_straining(chase)
    if is_warned and not was_warned { lets_go_at = lets_go_at else chase.ticks + 30 }
    was_warned = is_warned
    if chase.tension == 0 { is_reeling = true }
    if lets_go_at == some(chase.ticks) { (is_reeling, lets_go_at) = (false, none) }
  }

  chase
}

test "a player who takes 0.3 s to let go keeps the lace in The Old Warren and The Sump" {
  // In The Old Warren, all that pumping frays the lace until it can't move the marmot.
  expect play_as_told(old_warren).outcome is some(:stuck)
  expect play_as_told(sump).outcome is none
}

test "a new lace is warned of at 1.62 s in The Front Porch, and snaps at 2.24 s" {
  var chase = Chase(Level(front_porch).tunnels)
  while not is_straining(chase) { chase.tick(true) }
  expect chase.ticks == 162
  while chase.outcome is none { chase.tick(true) }
  expect chase.ticks == 224 and chase.outcome == some(:snapped(1))
}

type Burrow = Int where 0 <= it <= 6
type Holds = Int where 35 <= it <= 100
type Aim = Int where 0 <= it <= 110
type Delay = Int where 0 <= it <= 30

// Takes 0.3 s to answer a warning, with the reel held for all but a gap, and then stays off until
// it clears.
fn answer(take chase: Chase, gap: (Delay, Delay)) -> Chase {
  for tick in 0..30 { chase.tick(not gap.0 <= tick < gap.1) }
  while chase.outcome is none and is_straining(chase) { chase.tick(false) }
  chase
}

// The player pumps toward each tension in turn. Wherever a warning begins, slow answers are tried.
test "whoever lets go within 0.3 s of a warning keeps every stretch that held 35" (
  number: Burrow,
  worn: [(Stretch, Holds); 8],
  aims: [Aim; 6],
  gap: (Delay, Delay),
) {
  set_time_limit(120s)
  check_warnings(Level(plans[number]), worn, aims, gap)
}

test "0.3 s is enough to answer a warning in a hike's burrows too" (
  number: HikeNumber,
  index: u8,
  worn: [(Stretch, Holds); 8],
  aims: [Aim; 6],
  gap: (Delay, Delay),
) {
  set_time_limit(120s)
  check_warnings(burrow_of(number, index % 5), worn, aims, gap)
}

fn check_warnings(level: Level, worn: [(Stretch, Holds)], aims: [Aim], gap: (Delay, Delay)) {
  var chase = Chase(level.tunnels), was_warned = false
  for (stretch, holds) in worn { weaken(edit chase, stretch, holds * point) }
  while chase.outcome is none and chase.ticks < 3000 {
    chase.tick(chase.tension < aims[chase.ticks / 170 % 6] * point and not was_warned)
    is_warned = is_straining(chase)
    if is_warned and not was_warned {
      for later in [answer(chase, (0, 0)), answer(chase, gap)] {
        expect not (later.outcome is some(:snapped(stretch))
          and chase.lace.holds(stretch) >= 35 * point)
      }
    }

    was_warned = is_warned
  }
}

// Here the stretch comes out for a player who lets go in time, and not for one who holds on longer.
test "a weak stretch that only just leaves the reel as a sprint ends gets one warning, in time" {
  var chase = Chase([tunnel(0, 0, 1, length: 2000)])
  weaken(edit chase, 5, 40 * point)
  for tick in 0..334 { chase.tick(tick < 109) }
  var warnings = 0
  while chase.outcome is none and chase.ticks < 400 {
    was_warned = is_straining(chase)
    chase.tick(true)
    if is_straining(chase) and not was_warned {
      warnings += 1
      expect answer(chase, (0, 0)).outcome is none
    }
  }

  expect warnings == 1
}

type Sound = Int where 95 <= it <= 100

test "a sound lace is only warned of within 15 points, so the advice for the fork still shows" (
  number: Burrow,
  holds: Sound,
  aims: [Aim; 6],
) {
  set_time_limit(120s)
  check_no_early_warning(Level(plans[number]), holds, aims)
}

test "nor is a sound lace warned of any sooner in a hike's burrows" (
  number: HikeNumber,
  index: u8,
  holds: Sound,
  aims: [Aim; 6],
) {
  set_time_limit(120s)
  check_no_early_warning(burrow_of(number, index % 5), holds, aims)
}

fn check_no_early_warning(level: Level, holds: Sound, aims: [Aim]) {
  var chase = Chase(level.tunnels)
  weaken(edit chase, 1, holds * point)
  while chase.outcome is none and chase.ticks < 1500 and chase.limit() >= 90 * point {
    expect is_straining(chase) == (chase.tension > chase.limit() - 15 * point)
    chase.tick(chase.tension < aims[chase.ticks / 170 % 6] * point)
  }
}

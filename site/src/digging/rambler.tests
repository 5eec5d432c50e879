// A stand-in player goes on every hike, and takes the patches as they're offered.
import ../levels/angler
import ../picture/strands
import ../rules/burrow { point }
import ../rules/chase { Chase }
import ../rules/fork { Urge, way_for }
import ../rules/hike { Hike, HikeNumber }
import ./hikes { burrow_of, burrows_of }
import ./survey { ways_out }

// A chase at its end, and whether the reel was held in each of its turns.
pub data Attempt { chase: Chase, turns: List<Bool> }

// The player is the angler with some more habits. It tires the marmot to `early` by the
// entrance, and to `late` on the way to a climb, where it keeps a tension of `pull` even in the
// rests. It leaves it `reserve` for a dive. These are all in points.
data Habits { early: Int = 100, late: Int = 100, pull: Int = 0, reserve: Int = 0 }

fn Habits.wants_to_reel(self, chase: Chase, route: [Int]) -> Bool {
  (strength, next) = (chase.marmot.strength / point, urges_that_lead_on(chase, route))
  if next.has(:dive) and not next.has(:climb) and strength < @reserve { return false }
  if strength > @early and chase.trail.length < 30_000 { return true }
  (next == [:climb] and strength > @late and chase.tension < @pull * point)
    or angler.wants_to_reel(chase, route)
}

// Each turn lasts `pace` ticks.
fn attempt(take chase: Chase, route: [Int], pace: Int, habits: Habits) -> Attempt {
  var turns = List<Bool>()
  while chase.outcome is none and chase.ticks < 9000 {
    is_reeling = habits.wants_to_reel(chase, route) and can_hold(chase, pace)
    for _ in 0..pace { chase.tick(is_reeling) }
    turns.push(is_reeling)
  }

  Attempt { chase, turns }
}

fn urges_that_lead_on(chase: Chase, route: [Int]) -> List<Urge> {
  Urge.all.filter(urge => {
    way_for(urge, chase.burrow, chase.trail.tip().tunnel) is some(way) and route.has(way.id)
  })
}

fn can_hold(take chase: Chase, ticks: Int) -> Bool {
  for _ in 0..ticks { chase.tick(true) }
  chase.tension < chase.lace.holds(chase.lace.weakest(chase.trail.length + 3000)) - 2 * point
}

fn all_habits() -> List<Habits> {
  var all: List<Habits> = [Habits {}]
  for early in [100, 65, 35, 10] {
    for (late, pull) in [(100, 0), (30, 40), (38, 60), (20, 40), (30, 80)] {
      for reserve in [58, 66] { all.push(Habits { early, late, pull, reserve }) }
    }
  }

  all
}

// Tries one set of habits after another, as a player would over several tries.
pub fn find_win(chase: Chase, pace: Int) -> Attempt? {
  for habits in all_habits() {
    for route in ways_out(chase.burrow) {
      tried = attempt(copy chase, route, pace, habits)
      if tried.chase.is_won() { return tried }
    }
  }

  none
}

test "all 999 hikes can be finished with a quarter of a second or more between decisions" {
  set_time_limit(20m)
  var hike = Hike(each(1..1000))
  for level in burrows_of(hike.number) {
    chase = Chase(copy level.tunnels, lace: hike.patched_lace())
    win = find_win(chase, 25) else find_win(chase, 27) else find_win(chase, 30) else break
    hike.add_win(win.chase)
  }

  expect hike.wins == 5
}

// Wear only ever ends a chase sooner, so a new lace is the one to try.
test "no burrow of any hike is won by leaving the button alone, or by holding it down" {
  set_time_limit(20m)
  for level in burrows_of(each(1..1000)) {
    var left = Chase(copy level.tunnels), held = Chase(copy level.tunnels)
    while left.outcome is none and not left.trail.has_reached(:dead_end) { left.tick(false) }
    while held.outcome is none { held.tick(true) }
    expect not left.is_won() and not held.is_won()
  }
}

test "in a hike, each stretch lies along its own part of the tunnels traveled" (
  number: HikeNumber,
  index: u8,
  is_steered: Bool,
) {
  set_time_limit(120s)
  level = burrow_of(number, index % 5)
  route: List<Int> = if is_steered { ways_out(level.tunnels)[0] } else { [] }
  for chase in angler.moments(level.tunnels, route) { strands.check_lace(level, chase) }
}

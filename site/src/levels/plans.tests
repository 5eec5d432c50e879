import ../geometry/vector { xy }
import ../rules/burrow { Tunnel }
import ../rules/chase { Chase, weaken }
import ../rules/fork { Urge, away_from_pull, way_for }
import ../rules/outlook { advice, is_straining }
import ./angler { routes }
import ./level { Level }

test "each burrow can be won, even with a quarter of a second between one decision and the next" {
  number = each(0..plans.size)
  chase = angler.play(Level(plans[number]).tunnels, routes[number], each(10, 15, 20, 25))
  expect chase.is_won()
  expect chase.trail.legs.map(leg => leg.tunnel.id) == routes[number]
}

test "each burrow's three stars can be won in one chase" {
  number = each(0..plans.size)
  burrow = Level(plans[number]).tunnels
  expect [10, 15, 20, 25].any(reaction_ticks => {
    plans[number].goals?.stars(angler.play(burrow, routes[number], reaction_ticks)) == 3
  })
}

test "each burrow has a name of its own, which its records are saved under" {
  expect Set.of(plans.map(plan => plan.name)).size == plans.size
}

// The first burrow's way out, and the ways to its dead end and its den.
const route_out: List<Int> = [0, 1, 3]
const routes_astray: List<List<Int>> = [[0, 2], [0, 1, 4]]

test "a wrong turn in the first burrow can be put right, as the advice says" {
  wrong_route = routes_astray[each(0, 1)]
  var chase = Chase(Level(front_porch).tunnels)
  while chase.trail.tip().tunnel.id != wrong_route.last() {
    chase.tick(angler.wants_to_reel(chase, wrong_route))
  }

  // It takes a beginner a second to notice.
  for _ in 0..100 { chase.tick(false) }
  expect angler.play_on(chase, route_out, 20).is_won()
}

// Keeps near one tension while the marmot sprints and another between sprints. It looks ten times a
// second, and lets go whenever it's warned.
fn pump(edit chase: Chase, in_sprints: Int, between: Int) {
  aim = if chase.marmot.mood == :sprinting { in_sprints } else { between }
  is_reeling = chase.tension < aim and not is_straining(chase)
  for _ in 0..10 { chase.tick(is_reeling) }
}

test "a player who heeds the warnings can wear a stretch, reel it in and let it out again" {
  var chase = Chase(Level(short_of_breath).tunnels)
  while chase.outcome is none and chase.trail.length <= 44_000 { pump(edit chase, 0, 0) }
  while chase.outcome is none and chase.trail.length <= 58_000 { pump(edit chase, 6000, 0) }
  while chase.outcome is none and chase.trail.length > 20_000 { pump(edit chase, 9000, 4700) }

  // The third stretch is on the reel, and is far weaker than the red line shows.
  expect chase.lace.holds(3) < 6000 and chase.limit() > 7500
  while chase.outcome is none and chase.trail.length <= 21_000 { pump(edit chase, 6200, 4700) }
  expect chase.outcome is none
}

test "a player who frays the lace too far in a dead end is stuck for good" {
  var chase = Chase(Level(sump).tunnels)
  while chase.outcome is none and not chase.trail.has_reached(:dead_end) {
    chase.tick(angler.wants_to_reel(chase, [0, 1, 3]))
  }

  // Each short haul drags the same stretches over the rocks, and then the marmot runs back.
  while chase.outcome is none and chase.limit() >= 2900 and chase.ticks < 60_000 {
    is_short = chase.trail.tip().end() - chase.trail.length < 20_000
    chase.tick(is_short and chase.tension < chase.limit() - 200)
  }

  for _ in 0..2000 { chase.tick(false) }
  expect chase.outcome == some(:stuck) and chase.trail.has_reached(:dead_end)
  expect chase.limit() < 2900 and sump.goals?.stars(chase) == 0
}

test "a lace that holds 30 plays on in that dead end, and the advice is still to haul" {
  var chase = Chase(Level(sump).tunnels)
  while not chase.trail.has_reached(:dead_end) {
    chase.tick(angler.wants_to_reel(chase, [0, 1, 3]))
  }

  while chase.tension > 0 { chase.tick(false) }
  weaken(edit chase, 2, each(3000, 3001, 10_000))
  for _ in 0..6000 { chase.tick(false) }
  expect chase.outcome is none and advice(chase) == :dead_end
}

test "no dead end leaves a stretch within a jerk of the reel, where it wouldn't count as stuck" {
  check_dead_ends(Level(plans[each(0..plans.size)]).tunnels)
}

pub fn check_dead_ends(burrow: [Tunnel]) {
  var ends: List<(Int, Int)> = [(0, burrow[0].length)]
  while ends.pop() is some((id, length)) {
    if burrow[id].ending == :dead_end { expect length % 10_000 is not 1 | 2 }
    if length > 240_000 { continue }
    for way in burrow[id].ways_on(burrow) { ends.push((way.id, length + way.length)) }
  }
}

test "no burrow is won by leaving the button alone, or by holding it down" {
  var chase = Chase(Level(plans[each(0..plans.size)]).tunnels)
  is_reeling = each(false, true)
  for _ in 0..12_000 { chase.tick(is_reeling) }
  expect not chase.is_won()
}

test "tunnels go on only from junctions, and the marmot can be steered into every one" {
  check_steering(Level(plans[each(0..plans.size)]).tunnels)
}

pub fn check_steering(burrow: [Tunnel]) {
  for tunnel in burrow {
    expect tunnel.ways_on(burrow).is_empty() == (tunnel.ending != :junction)
    for way in tunnel.ways_on(burrow) {
      expect Urge.all.any(urge => way_for(urge, burrow, tunnel) == some(way))
    }

    expect tunnel.id == 0 or burrow.any(other => other.to == tunnel.from)
  }
}

test "at every fork it's plain to see which way is straight on, and which is steepest" {
  check_forks_are_plain(Level(plans[each(0..plans.size)]).tunnels)
}

pub fn check_forks_are_plain(burrow: [Tunnel]) {
  for tunnel in burrow {
    straight = way_for(:bolt, burrow, tunnel) else continue
    ways = tunnel.ways_on(burrow)
    for way in ways {
      expect ways.count(other => (other.leaving.down - way.leaving.down).abs() < 250) == 1
      if way != straight {
        expect away_from_pull(tunnel, straight) - away_from_pull(tunnel, way) > 150_000
      }
    }
  }
}

test "the entrance and the exits are on the surface, and everything else is well under it" {
  check_depths(Level(plans[each(0..plans.size)]))
}

pub fn check_depths(dug: Level) {
  expect dug.ground_at(dug.entrance().x) == dug.entrance().y
  for tunnel in dug.tunnels {
    end = xy(F64(tunnel.to.x), F64(tunnel.to.y))
    depth = end.y - dug.ground_at(end.x)
    expect if tunnel.ending == :exit { depth == 0.0 } else { depth > 70.0 }
  }
}

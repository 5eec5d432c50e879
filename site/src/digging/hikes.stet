// The burrows of every hike. They follow from its number alone.
import random { Rng }
import ../levels/level { Level, Passage, Plan, world_width }
import ../rules/burrow { Tunnel }
import ../rules/chase { last_jerk }
import ../rules/hike { HikeNumber, burrows_per_hike }
import ../rules/lace { stretch_length }
import ./itinerary
import ./rocks
import ./tunnels

const hint = "One lace has to last all five burrows, so go gently."

const fewest_rocks = [1, 2, 2, 3, 4]
const longest_route = 19 * stretch_length

// After this many tries at a burrow, it settles for plainer forks.
const patience = 60

// `index` counts from 0.
pub fn burrow_of(number: HikeNumber, index: Int) -> Level {
  require 0 <= index < burrows_per_hike

  // Each burrow has a stream of its own, so it can be dug without the ones before it.
  var planner = random.stream(number, burrows_per_hike), rng = random.stream(number, index)
  var forks = itinerary.draw(edit planner)[index]
  name = "Hike {number}, burrow {index + 1} of {burrows_per_hike}"
  var tries = 0
  loop {
    tries += 1
    if tries == patience { forks = forks.map(fork => fork.plainer()) }
    plot = tunnels.dig(edit rng, forks) else continue
    var plan = Plan {
      name,
      hint,
      goals: none,
      ground: plot.ground,
      passages: plot.passages,
      scenery: scenery_of(number, index),
    }

    if rng.below(3) == 0 { mirror(edit plan) }

    // Tiring the marmot for a climb is hard enough on the lace without an extra rock.
    has_climb = forks.any(fork => fork.onward == :up)
    rock_count = fewest_rocks[index] + (if has_climb { 0 } else { rng.below(2) })
    if furnished(edit rng, Level(plan), rock_count) is some(level) { return level }
  }
}

// Each burrow has a seed of its own. The offset only keeps the scenery that players already know.
fn scenery_of(number: HikeNumber, index: Int) -> Int {
  offset = if number < 10 { 21 } else if number < 100 { 22 } else { 23 }
  offset + number * burrows_per_hike + index
}

// Adds the rocks, unless the tunnels wouldn't make a fair chase.
fn furnished(edit rng: Rng, bare: Level, rock_count: Int) -> Level? {
  routes = routes_from(bare.tunnels[0], bare.tunnels)
  if not routes.all(route => suits_the_lace(route)) { return none }
  ways_out = routes.filter(route => route[route.size - 1].ending == :exit)
  Level(try rocks.strew(edit rng, bare, ways_out, rock_count))
}

// Every way that the marmot can go, as far as it leads. No tunnel here leads back to an earlier
// one.
fn routes_from(first: Tunnel, burrow: [Tunnel]) -> List<List<Tunnel>> {
  if first.ending != :junction { return [[first]] }
  first.ways_on(burrow)
    .flat_map(way => routes_from(way, burrow))
    .map(rest => [copy first].list() + rest)
}

// A dead end mustn't leave a stretch so nearly on the reel that it can't make the chase stuck.
fn suits_the_lace(route: [Tunnel]) -> Bool {
  length = route.sum(tunnel => tunnel.length)
  length <= longest_route and length % stretch_length > last_jerk
}

fn mirror(edit plan: Plan) {
  plan.ground = plan.ground.map(mirrored).reversed()
  for edit passage in plan.passages { passage.through = passage.through.map(mirrored) }
}

fn mirrored(pair: (Int, Int)) -> (Int, Int) { (world_width.to_int_clamped() - pair.0, pair.1) }

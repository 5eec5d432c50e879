// The burrows of every hike. They follow from its number alone.
import random
import ../levels/level { Level, Passage, Plan, world_width }
import ../rules/hike { HikeNumber, burrows_per_hike }
import ./itinerary
import ./tunnels

const hint = "The lace has to last all five burrows, so spare it where you can."

// After this many tries at a burrow, it settles for plainer forks.
const patience = 120

// `index` counts from 0.
pub fn burrow_of(number: HikeNumber, index: Int) -> Level {
  require 0 <= index < burrows_per_hike

  // Each burrow has a stream of its own, so it can be dug without the ones before it.
  var planner = random.stream(number, burrows_per_hike), rng = random.stream(number, index)
  var forks = itinerary.draw(edit planner)[index]
  name = "Hike {number}, burrow {index + 1} of {burrows_per_hike}"
  var tries = 0
  loop {
    tries += 1
    if tries == patience { forks = forks.map(fork => fork.plainer()) }
    plot = tunnels.dig(edit rng, forks) else continue
    var plan = Plan { name, hint, goals: none, ground: plot.ground, passages: plot.passages }
    if rng.below(3) == 0 { mirror(edit plan) }
    return Level(plan)
  }
}

fn mirror(edit plan: Plan) {
  plan.ground = plan.ground.map(mirrored).reversed()
  for edit passage in plan.passages { passage.through = passage.through.map(mirrored) }
}

fn mirrored(pair: (Int, Int)) -> (Int, Int) { (world_width.to_int_clamped() - pair.0, pair.1) }

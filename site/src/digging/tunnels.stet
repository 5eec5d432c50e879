// Digs a burrow's tunnels from left to right, by trial and error. The way out comes first, and then
// the wrong turns go wherever there's room.
import random { Rng }
import ../geometry/vector { Vector, xy }
import ../levels/level { Passage }
import ../rules/burrow { Ending }
import ./course { Bearing, level_heading, pair_of, ramble, roll, wind }
import ./itinerary { Fork, Slope }
import ./plot { Plot }

const tries_per_tunnel = 30

// The cards cover the sky short of here, so an exit that's nearer is down in a valley.
const clear_of_cards = 1120.0

// This is none if it ran out of room.
pub fn dig(edit rng: Rng, forks: [Fork]) -> Plot? {
  entrance = xy(roll(edit rng, 125, 150), roll(edit rng, 140, 175))
  exit_x = roll(edit rng, 500 + 150 * forks.size, 1200)
  exit = xy(exit_x, if exit_x < clear_of_cards { 205.0 } else { roll(edit rng, 145, 175) })
  var plot = Plot(ground_through(edit rng, entrance, exit))

  var way = Bearing { place: entrance, heading: xy(roll(edit rng, -10, 35), 100.0).unit() }
  var wrong_turns = List<Bearing>()
  last_x = min(exit_x + roll(edit rng, -380, 100), 1030.0)
  for i, fork in forks {
    stride =
      (last_x - way.place.x - 200.0 * F64(forks[i..].count(it => it.rejoins))) / F64(forks.size - i)
    junction = try dig_to_fork(edit plot, edit rng, way, fork, stride)
    if fork.rejoins {
      way = try dig_loop(edit plot, edit rng, junction, fork.others[0])
    } else {
      way = junction.branch(edit rng, fork.onward)
      for slope in fork.others { wrong_turns.push(junction.branch(edit rng, slope)) }
    }
  }

  if not dig_exit(edit plot, edit rng, way, exit) { return none }
  rng.shuffle(edit wrong_turns)
  var has_den = false
  for turn in wrong_turns {
    if (not has_den or rng.below(3) == 0) and dig_chamber(edit plot, edit rng, turn, :den) {
      has_den = true
    } else if not dig_chamber(edit plot, edit rng, turn, :dead_end) {
      return none
    }
  }

  if has_den { plot } else { none }
}

fn ground_through(edit rng: Rng, entrance: Vector, exit: Vector) -> List<(Int, Int)> {
  var points: List<Vector> = [xy(0.0, entrance.y + roll(edit rng, -10, 10)), entrance, exit]
  for x in [400, 680, 960, 1280] {
    hill = xy(roll(edit rng, x, x + 60), roll(edit rng, 125, 175))
    if (hill.x - exit.x).abs() > 200.0 { points.push(hill) }
  }

  points.map(pair_of).sorted()
}

// The fork is about `stride` further right, and has room above and below for its ways.
fn dig_to_fork(edit plot: Plot, edit rng: Rng, from: Bearing, fork: Fork, stride: F64) -> Bearing? {
  slopes = fork.others + [fork.onward]
  highest = if slopes.has(:up) { 340 } else { 255 }
  lowest = if slopes.has(:down) { 490 } else { 570 }
  for _ in 0..tries_per_tunnel {
    place = xy(from.place.x + stride + roll(edit rng, -90, 70), roll(edit rng, highest, lowest))
    to = Bearing { place, heading: level_heading(edit rng) }
    if plot.add(Passage { through: wind(edit rng, from, to) }) { return to }
  }

  none
}

// Digs a straight way and one that loops above or below it, and gives the bearing where they join.
fn dig_loop(edit plot: Plot, edit rng: Rng, fork: Bearing, slope: Slope) -> Bearing? {
  place = fork.place + xy(roll(edit rng, 270, 380), roll(edit rng, -50, 50))
  join = Bearing { place, heading: level_heading(edit rng) }
  if not plot.add(Passage { through: wind(edit rng, fork, join) }) { return none }
  for _ in 0..tries_per_tunnel {
    from = fork.branch(edit rng, slope)
    to = join.branch(edit rng, if slope == :up { :down } else { :up })
    if plot.add(Passage { through: wind(edit rng, from, to) }) { return join }
  }

  none
}

fn dig_exit(edit plot: Plot, edit rng: Rng, from: Bearing, exit: Vector) -> Bool {
  for _ in 0..tries_per_tunnel {
    to = Bearing { place: exit, heading: xy(roll(edit rng, -45, 45), -100.0).unit() }
    if plot.add(Passage { through: wind(edit rng, from, to), ending: :exit }) { return true }
  }

  false
}

fn dig_chamber(edit plot: Plot, edit rng: Rng, from: Bearing, ending: Ending) -> Bool {
  // A den is further off, to leave time to haul the marmot back.
  fewest_steps = if ending == :den { 4 } else { 3 }
  for _ in 0..tries_per_tunnel {
    steps = fewest_steps + rng.below(3)
    if plot.add(Passage { through: ramble(edit rng, from, steps), ending }) { return true }
  }

  false
}

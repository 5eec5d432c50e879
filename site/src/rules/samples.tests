// Small burrows, wins and hikes for tests to start from.
import ./burrow { Direction, Ending, Spot, Tunnel, pixel, point }
import ./chase { Chase, weaken }
import ./hike { Hike, HikeNumber }
import ./lace { Lace }

pub const level = Direction { right: 1000, down: 0 }
pub const uphill = Direction { right: 707, down: -707 }
pub const downhill = Direction { right: 707, down: 707 }

// A straight tunnel between two numbered junctions. Its length and its rocks are in pixels.
pub fn tunnel(
  id: Int,
  from: Int,
  to: Int,
  heading: Direction = level,
  length: Size = 200,
  rocks: [Size] = [],
  ending: Ending = :junction,
) -> Tunnel {
  Tunnel {
    id,
    from: Spot { x: from, y: 0 },
    to: Spot { x: to, y: 0 },
    length: length * pixel,
    rocks: rocks.map(rock => rock * pixel),
    leaving: heading,
    arriving: heading,
    ending,
  }
}

// Tunnel 0 leads to a fork, where 1 climbs to an exit, 2 runs on to a dead end and 3 dives to a
// den.
pub fn trident(rocks: [Size] = []) -> List<Tunnel> {
  [
    tunnel(0, 0, 1, length: 400, rocks: rocks),
    tunnel(1, 1, 2, heading: uphill, ending: :exit),
    tunnel(2, 1, 3, ending: :dead_end),
    tunnel(3, 1, 4, heading: downhill, ending: :den),
  ]
}

// A chase starts in its burrow's first tunnel, so this moves another one to the front.
pub fn starting_in(burrow: [Tunnel], id: Int) -> Chase {
  Chase(burrow.filter(it => it.id == id) + burrow.filter(it => it.id != id))
}

// A win that leaves the first stretches holding this much, in a burrow that has no rocks.
pub fn win_leaving(holds: [Int], take lace: Lace = Lace()) -> Chase {
  var chase = Chase([tunnel(0, 0, 1, length: 131, ending: :exit)], lace: lace)
  for i, left in holds { weaken(edit chase, i + 1, left * point) }
  while chase.outcome is none { chase.tick(false) }
  chase
}

// A hike whose every win has left the first stretches holding this much.
pub fn hike_after(wins: Int, number: HikeNumber = 12, holds: [Int] = [66, 85, 73, 85, 91]) -> Hike {
  var hike = Hike(number)
  for _ in 0..wins { hike.add_win(win_leaving(holds, lace: hike.patched_lace())) }
  hike
}

// What each stretch holds, in whole points.
pub fn holding(lace: Lace) -> List<Int> { List.filled_by(24, i => lace.holds(i + 1) / 100) }

// Small burrows for the rules' tests.
import ./burrow { Direction, Ending, Spot, Tunnel, pixel }

pub const level = Direction { right: 1000, down: 0 }
pub const uphill = Direction { right: 707, down: -707 }
pub const downhill = Direction { right: 707, down: 707 }

// A straight tunnel between two numbered junctions. Its length and its rocks are in pixels.
pub fn tunnel(
  id: Int,
  from: Int,
  to: Int,
  heading: Direction = level,
  length: Size = 200,
  rocks: [Size] = [],
  ending: Ending = :junction,
) -> Tunnel {
  Tunnel {
    id,
    from: Spot { x: from, y: 0 },
    to: Spot { x: to, y: 0 },
    length: length * pixel,
    rocks: rocks.map(rock => rock * pixel),
    leaving: heading,
    arriving: heading,
    ending,
  }
}

// Tunnel 0 leads to a fork, where 1 climbs to an exit, 2 runs on to a dead end and 3 dives to a
// den.
pub fn trident(rocks: [Size] = []) -> List<Tunnel> {
  [
    tunnel(0, 0, 1, length: 400, rocks: rocks),
    tunnel(1, 1, 2, heading: uphill, ending: :exit),
    tunnel(2, 1, 3, ending: :dead_end),
    tunnel(3, 1, 4, heading: downhill, ending: :den),
  ]
}

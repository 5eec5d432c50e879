import ../levels/angler { moments, routes }
import ../levels/plans { plans }
import ../rules/samples { starting_in }
import ./ruler { gap }

// Every fork of every burrow, read by eye from its plan. These are the tunnel that leads to it, and
// then its straightest, lowest and highest ways.
const forks: List<List<(Int, Int, Int, Int)>> = [
  [(0, 1, 2, 1), (1, 3, 4, 3)],
  [(0, 2, 2, 1)],
  [(0, 2, 3, 1), (2, 5, 6, 4)],
  [(0, 1, 2, 1), (1, 3, 4, 3), (4, 6, 6, 5)],
  [(0, 1, 2, 1), (3, 5, 5, 4), (4, 6, 8, 7)],
  [(1, 3, 2, 4), (4, 5, 6, 5)],
  [(0, 1, 2, 1), (1, 3, 4, 3), (2, 6, 6, 5), (7, 9, 10, 8), (8, 11, 11, 12)],
]

// The way that a player would take a sign to be for.
fn nearest_tunnel(level: Level, sign: Sign) -> Int? {
  level.tunnels.min_by(tunnel => gap(sign.center, level.curves[tunnel.id].points))?.id
}

test "at every fork, each sign hangs in the way that its words lead to, clear of the others" {
  number = each(0..plans.size)
  level = Level(plans[number])
  expect forks[number].map(fork => fork.0)
    == level.tunnels.filter(it => it.ways_on(level.tunnels).size > 1).map(it => it.id)

  for (came_by, straightest, lowest, highest) in forks[number] {
    check_signs(level, came_by, [straightest, lowest, highest])
  }
}

pub fn check_signs(level: Level, came_by: Int, ways: [Int]) {
  signs = signs_ahead(level, starting_in(level.tunnels, came_by))
  expect signs.map(sign => sign.words) == ["tight", "slack, fresh", "slack, winded"]
  expect signs.filter_map(sign => nearest_tunnel(level, sign)) == ways
  for sign in signs {
    expect gap(sign.center, level.curves[sign.way.id].points) < 40.0

    // A sign is 21 pixels high, and about 110 wide at most.
    expect signs.count(other => {
      (other.center.y - sign.center.y).abs() < 21.0
        and (other.center.x - sign.center.x).abs() < 110.0
    }) == 1
  }
}

test "the signs are at the next fork that the marmot comes to, and there are none after the last" {
  number = each(0..plans.size)
  (level, route) = (Level(plans[number]), routes[number])
  for chase in moments(level.tunnels, route) {
    ahead = route[chase.trail.legs.size - 1..]
    next = ahead.first_where(id => forks[number].any(fork => fork.0 == id))
    expect signs_ahead(level, chase).map(sign => sign.way.from)
      == if next is some(id) { List.filled(3, level.tunnels[id].to) } else { [] }
  }
}

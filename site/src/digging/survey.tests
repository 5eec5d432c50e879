// What a hike's burrows have to be like. This measures the tunnels as the rules and the picture get
// them, and shares no code with the digging.
import ../geometry/vector { Vector, xy }
import ../levels/level { Level }
import ../picture/signposts
import ../rules/burrow { Tunnel }
import ../rules/fork { Urge, way_for }

// The ids of the tunnels along every way from the start of one to the exit.
pub fn ways_out(burrow: [Tunnel], from: Int = 0) -> List<List<Int>> {
  if burrow[from].ending == :exit { return [[from]] }
  burrow[from].ways_on(burrow).flat_map(way => {
    ways_out(burrow, from: way.id).map(rest => [from].list() + rest)
  })
}

// An urge for each fork that every way out passes, and where no other urge leads out.
pub fn needs(burrow: [Tunnel]) -> List<Urge> {
  routes = ways_out(burrow)
  burrow.filter(tunnel => routes.all(route => route.has(tunnel.id))).filter_map(tunnel => {
    urges = Urge.all.filter(urge => {
      way_for(urge, burrow, tunnel) is some(way) and routes.any(route => route.has(way.id))
    })

    if urges.size == 1 { some(urges[0]) } else { none }
  })
}

pub fn check_ways_out(burrow: [Tunnel], index: Int) {
  expect burrow.count(it => it.ending == :exit) == 1 and burrow.any(it => it.ending == :den)
  expect not ways_out(burrow).is_empty()

  // The boot wedges at 130 pixels, and has to come back past the first fork after a wrong turn.
  expect burrow[0].length > 15_000
  for route in ways_out(burrow) {
    expect route.count(id => burrow[id].ways_on(burrow).size > 1) >= [1, 2, 2, 3, 3][index]

    var rocks = List<Int>(), length = 0
    for id in route {
      rocks.extend(burrow[id].rocks.map(rock => length + rock).sorted())
      length += burrow[id].length
    }

    expect rocks.size >= [1, 2, 2, 3, 4][index] and length < 220_000
    for i in 1..rocks.size { expect rocks[i] - rocks[i - 1] > 10_000 }
  }
}

// A place in the middle of a tunnel, and how far along the tunnel that is.
data Peg { id: Int, along: F64, place: Vector }

// With its walls, a tunnel reaches 31 pixels from its middle.
pub fn check_tunnels_are_apart(level: Level) {
  var pegs = level.tunnels.flat_map(tunnel => {
    List.filled_by(tunnel.length / 1000 + 1, i => {
      Peg { id: tunnel.id, along: 10.0 * F64(i), place: level.curves[tunnel.id].at(10.0 * F64(i)) }
    })
  })

  pegs.sort_by(peg => peg.place.x)
  for i, peg in pegs {
    expect 31.0 < peg.place.x < 1249.0 and peg.place.y < 609.0
    expect peg.place.y - level.ground_at(peg.place.x) > 60.0 or is_by_a_hole(level, peg)
    for other in pegs[i + 1..] {
      if other.place.x - peg.place.x > 62.0 { break }
      if (other.place - peg.place).length() <= 62.0 { expect may_touch(level, peg, other) }
    }
  }

  for tunnel in level.tunnels { check_chamber(level, tunnel, pegs) }
}

fn is_by_a_hole(level: Level, peg: Peg) -> Bool {
  (peg.id == 0 and peg.along < 130.0)
    or (level.tunnels[peg.id].ending == :exit and level.curves[peg.id].length() - peg.along < 130.0)
}

fn may_touch(level: Level, peg: Peg, other: Peg) -> Bool {
  if peg.id == other.id { return (peg.along - other.along).abs() < 100.0 }
  (this, that) = (level.tunnels[peg.id], level.tunnels[other.id])
  [this.from, this.to].any(spot => {
    (spot == that.from or spot == that.to)
      and [peg, other].all(it => (it.place - xy(F64(spot.x), F64(spot.y))).length() < 120.0)
  })
}

// Half of the width and height of a tunnel's chamber, with its walls.
fn chamber_of(tunnel: Tunnel) -> Vector? {
  match tunnel.ending {
    :den => xy(69.0, 47.0)
    :dead_end => xy(49.0, 38.0)
    else => none
  }
}

fn check_chamber(level: Level, tunnel: Tunnel, pegs: [Peg]) {
  half = chamber_of(tunnel) else return
  center = level.curves[tunnel.id].end()
  expect half.x < center.x < 1280.0 - half.x and center.y < 640.0 - half.y
  for peg in pegs {
    is_doorway = peg.id == tunnel.id and level.curves[peg.id].length() - peg.along < 130.0
    expect is_doorway or is_outside(peg.place - center, half + xy(31.0, 31.0))
  }

  for other in level.tunnels[..tunnel.id] {
    other_half = chamber_of(other) else continue
    expect is_outside(level.curves[other.id].end() - center, half + other_half)
  }
}

fn is_outside(offset: Vector, oval: Vector) -> Bool {
  xy(offset.x / oval.x, offset.y / oval.y).length() > 1.0
}

// Works out each fork's straightest, lowest and highest ways from the plan's waypoints.
pub fn check_signs(level: Level) {
  for tunnel in level.tunnels {
    ways = tunnel.ways_on(level.tunnels).map(way => way.id)
    if ways.size < 2 { continue }
    arriving = -first_step(level.plan.passages[tunnel.id].through.reversed())
    by_turn =
      ways.sorted_by(id => (first_step(level.plan.passages[id].through) - arriving).length())
    by_drop = ways.sorted_by(id => first_step(level.plan.passages[id].through).y)
    signed = [by_turn[0], by_drop[ways.size - 1], by_drop[0]]
    expect ways.all(id => signed.has(id))
    signposts.check_signs(level, tunnel.id, signed)
  }
}

fn first_step(through: [(Int, Int)]) -> Vector {
  xy(F64(through[1].0 - through[0].0), F64(through[1].1 - through[0].1)).unit()
}

// A burrow as it's designed, and how that's turned into tunnels for the rules and curves to draw.
import ../geometry/curve { Curve }
import ../geometry/vector { Vector, ease, xy }
import ../rules/burrow { Direction, Ending, Spot, Tunnel, pixel }
import ../rules/score { Goals }
import ../rules/trail { Trail }

pub const world_width = 1280.0
pub const world_height = 640.0
pub const tunnel_radius = 23.0

// A tunnel's direction at either end is taken over this distance, as the eye would take it.
const glance = 55.0

// A passage passes through its waypoints, and its rocks are given as percentages of its length.
pub data Passage { through: List<(Int, Int)>, rocks: List<Int> = [], ending: Ending = :junction }

pub fn Passage.curve(self) -> Curve { Curve.through(@through.map(vector_of)) }

// The first passage is the entrance. The ground passes through its points, from left to right.
pub data Plan {
  name: Text,
  hint: Text,
  // A burrow in a hike has no stars to offer.
  goals: Goals?,
  ground: List<(Int, Int)>,
  passages: List<Passage>,
  // The seed that places the clouds, mountains and trees. Any number will do.
  scenery: Int,
}

// A tunnel's id is its position in both lists.
pub data Level { plan: Plan, tunnels: List<Tunnel>, curves: List<Curve> }

pub fn Level.new(take plan: Plan) -> Level {
  curves = plan.passages.map(passage => passage.curve())
  tunnels = List.filled_by(curves.size, id => survey(id, plan.passages[id], curves[id]))
  Level { plan, tunnels, curves }
}

fn survey(id: Int, passage: Passage, curve: Curve) -> Tunnel {
  length = (curve.length() * F64(pixel)).to_int_clamped(0, 1_000_000)
  Tunnel {
    id,
    from: spot_of(passage.through[0]),
    to: spot_of(passage.through[passage.through.size - 1]),
    length,
    rocks: passage.rocks.map(percent => Size(length * percent / 100)),
    leaving: direction_of(curve.heading(0.0, glance)),
    arriving: direction_of(curve.heading(curve.length() - glance, curve.length())),
    ending: passage.ending,
  }
}

pub fn vector_of(pair: (Int, Int)) -> Vector { xy(F64(pair.0), F64(pair.1)) }
fn spot_of(pair: (Int, Int)) -> Spot { Spot { x: pair.0, y: pair.1 } }

fn direction_of(unit: Vector) -> Direction {
  Direction { right: (unit.x * 1000.0).to_int_clamped(), down: (unit.y * 1000.0).to_int_clamped() }
}

// One of the rules' lengths, in pixels.
pub fn pixels(length: Int) -> F64 { F64(length) / F64(pixel) }

pub fn Level.entrance(self) -> Vector { @curves[0].points[0] }

pub fn Level.ground_at(self, x: F64) -> F64 { surface_at(@plan.ground, x) }

// The ground's y at any x. It's level beyond its first and last points.
pub fn surface_at(ground: [(Int, Int)], x: F64) -> F64 {
  next = ground.partition_point(pair => F64(pair.0) <= x)
  left = vector_of(ground[max(next - 1, 0)])
  right = vector_of(ground[min(next, ground.size - 1)])
  if left == right { return left.y }
  left.y + (right.y - left.y) * ease((x - left.x) / (right.x - left.x))
}

// The middle of the tunnel, this many pixels from the entrance along a trail.
pub fn Level.place_on(self, trail: Trail, distance: F64) -> Vector {
  leg = trail.legs.last_where(it => pixels(it.start) <= distance) else trail.legs[0]
  @curves[leg.tunnel.id].at(distance - pixels(leg.start))
}

// The ground that a burrow is being dug in. It only takes a passage that fits.
import ../geometry/vector { Vector, xy }
import ../levels/level { Passage, surface_at, tunnel_radius, vector_of, world_height, world_width }

// A tunnel as it's painted, with its walls and a little soil.
const tunnel_reach = tunnel_radius + 13.0

// Tunnels run into each other this near a spot that they share, and into the turf this near a hole.
const junction_reach = 95.0
const mouth_reach = 110.0
const topsoil = 32.0

// On a phone, the boot or a sign in a higher tunnel could leave no room for the map.
const highest_tunnel = 240.0

// The cosine of the sharpest turn at a waypoint, and the shortest step from one to the next.
const sharpest_turn = 0.6
const shortest_step = 50.0

data Circle { center: Vector, radius: F64 }

// The room that a passage takes up. Its chamber includes the sign over a den.
data Footprint { ends: List<Vector>, tunnel: List<Circle>, chamber: List<Circle> }

pub type Plot {
  pub readonly ground: List<(Int, Int)>,
  pub readonly passages: List<Passage>,
  footprints: List<Footprint>,
}

pub fn Plot.new(take ground: List<(Int, Int)>) -> Plot {
  Plot { ground, passages: [], footprints: [] }
}

// The first passage is the entrance. This returns false for one that bends too sharply, leaves the
// soil or touches another.
pub fn Plot.add(edit self, take passage: Passage) -> Bool {
  waypoints = passage.through.map(vector_of)
  var mouths = List<Vector>()
  if @passages.is_empty() { mouths.push(waypoints[0]) }
  if passage.ending == :exit { mouths.push(waypoints[waypoints.size - 1]) }

  // Most passages fail at a waypoint, which saves working out their curves.
  if not is_smooth(waypoints) or not waypoints.all(it => @takes_tunnel(it, mouths)) { return false }
  footprint = Footprint(passage)
  fits = footprint.chamber.all(circle => @buries(circle))
    and footprint.tunnel.all(circle => @takes_tunnel(circle.center, mouths))
    and @footprints.all(other => footprint.is_clear_of(other))
  if not fits { return false }
  @passages.push(passage)
  @footprints.push(footprint)
  true
}

fn is_smooth(waypoints: [Vector]) -> Bool {
  steps = List.filled_by(waypoints.size - 1, i => waypoints[i + 1] - waypoints[i])
  for i, step in steps {
    if step.length() < shortest_step { return false }
    if i > 0 and step.unit().dot(steps[i - 1].unit()) < sharpest_turn { return false }
  }

  true
}

fn Plot.takes_tunnel(self, center: Vector, mouths: [Vector]) -> Bool {
  (center.y >= highest_tunnel and @buries(Circle { center, radius: tunnel_reach }))
    or mouths.any(mouth => is_within(center, mouth, mouth_reach))
}

fn Plot.buries(self, circle: Circle) -> Bool {
  (center, radius) = (circle.center, circle.radius)
  radius <= center.x <= world_width - radius
    and center.y <= world_height - radius - 10.0
    and center.y - radius >= surface_at(@ground, center.x) + topsoil
}

fn Footprint.new(passage: Passage) -> Footprint {
  curve = passage.curve()
  parts: List<(F64, F64, F64)> = match passage.ending {
    :den => [(-22.0, 0.0, 53.0), (22.0, 0.0, 53.0), (0.0, -50.0, 28.0)]
    :dead_end => [(-11.0, 0.0, 44.0), (11.0, 0.0, 44.0)]
    :junction | :exit => []
  }

  Footprint {
    ends: [curve.points[0], curve.end()],
    tunnel: List.filled_by(curve.points.size.ceil_div(4), i => {
      Circle { center: curve.points[i * 4], radius: tunnel_reach }
    }),
    chamber: parts.map(((x, y, radius)) => Circle { center: curve.end() + xy(x, y), radius }),
  }
}

fn Footprint.is_clear_of(self, other: Footprint) -> Bool {
  junctions = @ends.filter(end => other.ends.has(end))
  are_apart(@chamber, other.chamber, [])
    and are_apart(@chamber, other.tunnel, [])
    and are_apart(@tunnel, other.chamber, [])
    and are_apart(@tunnel, other.tunnel, junctions)
}

fn are_apart(these: [Circle], those: [Circle], junctions: [Vector]) -> Bool {
  left = those.map(that => that.center.x - that.radius).min() else return true
  right = those.map(that => that.center.x + that.radius).max() else return true
  for this in these {
    if not left - this.radius < this.center.x < right + this.radius { continue }
    for that in those {
      if not is_within(this.center, that.center, this.radius + that.radius) { continue }
      is_junction = junctions.any(spot => {
        is_within(this.center, spot, junction_reach)
          and is_within(that.center, spot, junction_reach)
      })

      if not is_junction { return false }
    }
  }

  true
}

fn is_within(place: Vector, other: Vector, distance: F64) -> Bool {
  (across, down) = (place.x - other.x, place.y - other.y)
  across * across + down * down < distance * distance
}

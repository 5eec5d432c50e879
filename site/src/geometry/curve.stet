// A smooth line that can be followed by distance.
import ./vector { Vector }

const samples_per_span = 16

// `distances` has how far along the curve each of its points is.
pub type Curve { pub readonly points: List<Vector>, distances: List<F64> }

// A Catmull-Rom spline, which passes through every waypoint.
pub fn Curve.through(waypoints: [Vector]) -> Curve {
  require waypoints.size >= 2

  last = waypoints.size - 1
  var points: List<Vector> = [waypoints[0]], distances: List<F64> = [0.0]
  for span in 0..last {
    around = [span - 1, span, span + 1, span + 2].map(i => waypoints[i.clamp(0, last)])
    for sample in 1..=samples_per_span {
      next = spline(around, F64(sample) / F64(samples_per_span))
      distances.push(distances[points.size - 1] + (next - points[points.size - 1]).length())
      points.push(next)
    }
  }

  Curve { points, distances }
}

fn spline(around: [Vector], t: F64) -> Vector {
  (a, b, c, d) = (around[0], around[1], around[2], around[3])
  bend = a * 2.0 - b * 5.0 + c * 4.0 - d
  twist = (b - c) * 3.0 + d - a
  b + ((c - a) + (bend + twist * t) * t) * (t / 2.0)
}

pub fn Curve.length(self) -> F64 { @distances[@distances.size - 1] }
pub fn Curve.end(self) -> Vector { @points[@points.size - 1] }

// The point at a distance along the curve. Beyond either end, it's that end.
pub fn Curve.at(self, distance: F64) -> Vector {
  next = @distances.partition_point(so_far => so_far <= distance)
  if next == 0 { return @points[0] }
  if next == @points.size { return @end() }
  share = (distance - @distances[next - 1]) / (@distances[next] - @distances[next - 1])
  @points[next - 1].toward(@points[next], share)
}

// The general direction of the curve between two distances along it.
pub fn Curve.heading(self, from: F64, to: F64) -> Vector { (@at(to) - @at(from)).unit() }

// Measures the picture for its tests. This doesn't use `Level.place_on` or `Curve.at`, which the
// picture is drawn with.
import ../geometry/vector { Vector }
import ../levels/level { Level }
import ../rules/chase { Chase }

// The middle of the tunnels that were traveled, between two distances from the boot, in pixels.
pub fn traveled(level: Level, chase: Chase, near: F64, far: F64) -> List<Vector> {
  route = chase.trail.legs.flat_map(leg => level.curves[leg.tunnel.id].points)
  length = F64(chase.trail.length) / 100.0
  part_of(route, max(length - far, 0.0), length - near).reversed()
}

// The part of a line that's between two distances along it.
pub fn part_of(line: [Vector], from: F64, to: F64) -> List<Vector> {
  var part = List<Vector>(), so_far = 0.0
  for i in 1..line.size {
    step = (line[i] - line[i - 1]).length()
    if step > 0.0 and so_far + step >= from and so_far <= to {
      if part.is_empty() {
        part.push(line[i - 1].toward(line[i], (from - so_far) / step))
      }

      part.push(line[i - 1].toward(line[i], min((to - so_far) / step, 1.0)))
    }

    so_far += step
  }

  part
}

// How far a point is from the nearest part of a line.
pub fn gap(point: Vector, line: [Vector]) -> F64 {
  var least = (point - line[0]).length()
  for i in 1..line.size {
    (along, off) = (line[i] - line[i - 1], point - line[i - 1])
    if along.length() == 0.0 { continue }
    share = (off.x * along.x + off.y * along.y) / along.length().powi(2)
    least = min(least, (off - along * share.clamp(0.0, 1.0)).length())
  }

  least
}

// The furthest that a line strays from another, at its points and half way between them.
pub fn furthest(line: [Vector], other: [Vector]) -> F64 {
  var most = gap(line[0], other)
  for i in 1..line.size {
    most = max(most, max(gap(line[i], other), gap(line[i - 1].toward(line[i], 0.5), other)))
  }

  most
}

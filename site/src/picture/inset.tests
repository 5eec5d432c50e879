import ../levels/plans { plans }
import ./signposts { signs_ahead }

type Width = Int where 320 <= it <= 1400
type Height = Int where 180 <= it <= 800

// Whether the map is over a place in the world, while the camera follows the boot.
fn is_hidden(camera: Camera, boot: Vector, place: Vector) -> Bool {
  on_map = (place - camera.corner_for(boot)) * camera.scale - corner_for(camera, boot)
  camera.is_cropped() and 0.0 <= on_map.x <= 140.0 and 0.0 <= on_map.y <= 60.0
}

test "the map never hides the boot, or a sign at the fork that it has come to" (
  across: Width,
  down: Height,
) {
  camera = Camera(F64(across), F64(down))
  for plan in plans {
    level = Level(plan)
    for id, curve in level.curves {
      for boot in curve.points { expect not is_hidden(camera, boot, boot) }

      if level.tunnels[id].ways_on(level.tunnels).size < 2 { continue }
      chase = Chase(level.tunnels.sorted_by(tunnel => tunnel.id != id))
      for sign in signs_ahead(level, chase) {
        expect not is_hidden(camera, curve.end(), sign.center)
      }
    }
  }
}

import ../levels/level { Plan }
import ../levels/plans { plans }
import ../rules/samples { starting_in }

type Width = Int where 320 <= it <= 1400
type Height = Int where 160 <= it <= 800

// A place where the boot can be, and the signs that are up while it's there.
data Stop { boot: Vector, signs: List<Sign> }

fn stops_in(plan: Plan) -> List<Stop> {
  level = Level(plan)
  level.tunnels.flat_map(tunnel => {
    signs = signs_ahead(level, starting_in(level.tunnels, tunnel.id))
    level.curves[tunnel.id].points.map(boot => Stop { boot, signs })
  })
}

test "the map never hides the boot, or a sign that it's coming to" (across: Width, down: Height) {
  camera = Camera(F64(across), F64(down))
  for stop in plans.flat_map(plan => stops_in(plan)) {
    corner = corner_for(camera, stop.boot, stop.signs) else continue
    near = stop.signs.filter(sign => (sign.center - stop.boot).length() < 250.0)
    for place in near.map(sign => sign.center) + [stop.boot] {
      on_map = (place - camera.corner_for(stop.boot)) * camera.scale - corner
      expect not (0.0 <= on_map.x <= 140.0 and 0.0 <= on_map.y <= 60.0)
    }
  }
}

test "a phone has room for the map wherever the marmot is, and it keeps off the exit at the end" {
  for plan in plans { check_room_for_map(plan) }
}

// These are the pictures on phones of 360 by 640, 667 by 375 and 844 by 390.
pub fn check_room_for_map(plan: Plan) {
  stops = stops_in(plan)
  for (across, down) in [(360.0, 420.0), (667.0, 221.0), (844.0, 263.0)] {
    camera = Camera(across, down)
    for stop in stops { expect corner_for(camera, stop.boot, stop.signs) is not none }
    expect corner_for(camera, xy(1000.0, 300.0), []) == xy(8.0, 62.0)
  }
}

// A small map of the whole burrow, for a screen that's too small to show it.
import browser
import ../geometry/vector { Vector, xy }
import ../levels/level { Level, pixels, world_width }
import ../rules/chase { Chase }
import ./camera { Camera }
import ./pen { Pen, disc, line, slab }
import ./signposts { Sign, signs_ahead }

// These are in the screen's pixels. The map sits just below the line of advice.
const width = 140.0
const top = 62.0
const margin = 8.0
const clearance = xy(28.0, 12.0)

// The band of the world that has tunnels in it.
const highest = 90.0
const depth = 540.0

// A sign matters once the boot is this near it, in the world's pixels.
const sign_range = 300.0

// The map's top left on the screen. It prefers the side that the marmot isn't on, and gives way to
// the boot and the signs near it. This is none if it would be in their way on both sides.
fn corner_for(camera: Camera, boot: Vector, signs: [Sign]) -> Vector? {
  (left, right) = (xy(margin, top), xy(camera.size.x * camera.scale - width - margin, top))
  sides = if boot.x > world_width / 2.0 { [left, right] } else { [right, left] }
  places = signs.map(sign => sign.center).filter(it => (it - boot).length() < sign_range) + [boot]
  on_screen = places.map(place => (place - camera.corner_for(boot)) * camera.scale)
  sides.first_where(corner => not on_screen.any(place => is_near_map(place - corner)))
}

fn is_near_map(offset: Vector) -> Bool {
  -clearance.x < offset.x < width + clearance.x
    and -clearance.y < offset.y < depth * width / world_width + clearance.y
}

// The pen's units have to be the screen's pixels.
pub fn draw(pen: Pen, camera: Camera, level: Level, chase: Chase) {
  scale = width / world_width
  length = pixels(chase.trail.length)
  boot = level.place_on(chase.trail, length)
  corner = corner_for(camera, boot, signs_ahead(level, chase)) else return
  pen.translate(corner.x, corner.y)
  pen.scale(scale, scale)
  pen.translate(0, -highest)
  slab(pen, "#21150fdd", xy(world_width / 2.0, highest + depth / 2.0), world_width, depth, 60.0)
  for curve in level.curves { line(pen, "#8d6b4e", 30.0, curve.points) }
  for tunnel in level.tunnels {
    end = level.curves[tunnel.id].end()
    if tunnel.ending == :exit { disc(pen, "#5fdc7e", end, 36.0) }
    if tunnel.ending == :den { disc(pen, "#ff6a55", end, 36.0) }
  }

  lace = List.filled_by(61, i => level.place_on(chase.trail, length * F64(i) / 60.0))
  line(pen, "#fff6d6", 14.0, lace)
  disc(pen, "#ffd84d", boot, 32.0)
}

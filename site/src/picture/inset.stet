// A small map of the whole burrow, for a screen that's too small to show it.
import browser
import ../geometry/vector { Vector, xy }
import ../levels/level { Level, pixels, world_width }
import ../rules/chase { Chase }
import ./camera { Camera }
import ./pen { Pen, disc, line, slab }

// These are in the screen's pixels. The map sits just below the line of advice.
const width = 140.0
const top = 62.0
const margin = 8.0

// The band of the world that has tunnels in it.
const highest = 90.0
const depth = 540.0

// The map's top left on the screen.
fn corner_for(camera: Camera, boot: Vector) -> Vector {
  _ = boot
  xy(camera.size.x * camera.scale - width - margin, top)
}

// The pen's units have to be the screen's pixels.
pub fn draw(pen: Pen, camera: Camera, level: Level, chase: Chase) {
  scale = width / world_width
  length = pixels(chase.trail.length)
  boot = level.place_on(chase.trail, length)
  corner = corner_for(camera, boot)
  pen.translate(corner.x, corner.y)
  pen.scale(scale, scale)
  pen.translate(0, -highest)
  slab(pen, "#21150fdd", xy(world_width / 2.0, highest + depth / 2.0), world_width, depth, 60.0)
  for curve in level.curves { line(pen, "#8d6b4e", 30.0, curve.points) }
  for tunnel in level.tunnels {
    end = level.curves[tunnel.id].end()
    if tunnel.ending == :exit { disc(pen, "#5fdc7e", end, 36.0) }
    if tunnel.ending == :den { disc(pen, "#ff6a55", end, 36.0) }
  }

  lace = List.filled_by(61, i => level.place_on(chase.trail, length * F64(i) / 60.0))
  line(pen, "#fff6d6", 14.0, lace)
  disc(pen, "#ffd84d", boot, 32.0)
}

// The cutaway: layers of soil, and the burrow that's dug through them.
import browser
import math { pi }
import ../geometry/curve { Curve }
import ../geometry/vector { Vector, polar, xy }
import ../levels/level { Level, pixels, tunnel_radius, world_width }
import ./landscape { slots }
import ./pen { Pen, disc, label, line, outline, oval, placed, scatter, shape, slab }

const strata = ["#9a6a43", "#8d5f3c", "#7f5436", "#714a32", "#63412f"]
const hollow = "#2b1b14"
const packed_wall = "#553622"

// Fills the ground, and leaves the pen clipped to it, so that no tunnel sticks up into the sky.
pub fn draw_soil(pen: Pen, level: Level, corner: Vector, size: Vector) {
  far = corner + size
  xs = slots(corner.x, far.x, 8.0).map(i => F64(i) * 8.0)
  bottom: List<Vector> = [far + xy(20.0, 20.0), xy(corner.x - 20.0, far.y + 20.0)]
  outline(pen, xs.map(x => xy(x, level.ground_at(x))) + bottom)
  pen.clip()
  for layer, color in strata {
    top = if layer == 0 { 0.0 } else { 160.0 + 100.0 * F64(layer) }
    shape(pen, color, xs.map(x => xy(x, top + ripple(x, layer))) + copy bottom)
  }

  for i in slots(corner.x, far.x, 2.2) {
    pebble = xy(F64(i) * 2.2, 150.0 + (far.y - 150.0) * scatter(i, 11))
    radius = 1.0 + 4.5 * scatter(i, 12).powi(4)
    oval(pen, if i % 2 == 0 { "#ffe2b81c" } else { "#24120824" }, pebble, radius * 1.5, radius)
  }

  for i in slots(corner.x, far.x, 37.0) { root(pen, level, i) }
}

fn ripple(x: F64, layer: Int) -> F64 {
  14.0 * (x / 170.0 + F64(layer) * 2.1).sin() + 5.0 * (x / 53.0 + F64(layer)).sin()
}

fn root(pen: Pen, level: Level, index: Int) {
  x = (F64(index) + scatter(index, 13)) * 37.0
  step = 3.0 + 8.0 * scatter(index, 14)
  bends =
    List.filled_by(6, i => xy(x + 7.0 * scatter(index, i), level.ground_at(x) + F64(i) * step))
  line(pen, "#d8b68666", 1.4, bends)
}

pub fn draw_burrow(pen: Pen, level: Level) {
  claim before label(_, _, words, _, _) { words == "DEN" }

  dig(pen, level, "#b98a5a55", 8.0)
  dig(pen, level, packed_wall, 5.0)
  dig(pen, level, hollow, 0.0)
  for tunnel in level.tunnels {
    curve = level.curves[tunnel.id]
    match tunnel.ending {
      :den => den(pen, curve.end())
      :dead_end => larder(pen, curve.end())
      :exit => daylight(pen, curve)
      :junction => {}
    }

    for along in tunnel.rocks { rock(pen, curve, pixels(along)) }
  }

  daylight(pen, Curve.through([level.curves[0].at(70.0), level.entrance()]))
}

// Paints every tunnel and chamber, widened by a margin.
fn dig(pen: Pen, level: Level, color: Str, margin: F64) {
  for tunnel in level.tunnels {
    curve = level.curves[tunnel.id]
    line(pen, color, (tunnel_radius + margin) * 2.0, curve.points)
    for i, point in curve.points {
      if i % 2 == 0 {
        disc(pen, color, point, tunnel_radius + margin - 3.0 + 6.0 * scatter(i, tunnel.id))
      }
    }

    if tunnel.ending == :den { oval(pen, color, curve.end(), 64.0 + margin, 42.0 + margin) }
    if tunnel.ending == :dead_end { oval(pen, color, curve.end(), 44.0 + margin, 33.0 + margin) }
  }
}

fn daylight(pen: Pen, curve: Curve) {
  mouth = curve.end()
  glow = pen.create_radial_gradient(mouth.x, mouth.y, 5, mouth.x, mouth.y, 85)
  glow.add_color_stop(0, "#ffeaa8b0")
  glow.add_color_stop(1, "#ffeaa800")
  pen.stroke_style = glow
  pen.line_width = tunnel_radius * 2.0
  outline(pen, curve.points)
  pen.stroke()
}

fn den(pen: Pen, center: Vector) {
  oval(pen, "#a9802f", center + xy(0.0, 29.0), 44.0, 11.0)
  for i in 0..46 {
    straw = center + xy(80.0 * scatter(i, 15) - 40.0, 20.0 + 14.0 * scatter(i, 16))
    lie = polar(scatter(i, 17) - 0.5, 9.0)
    line(pen, if i % 2 == 0 { "#e9c566" } else { "#c9a045" }, 1.6, [straw - lie, straw + lie])
  }

  slab(pen, "#b8362b", center + xy(0.0, -52.0), 50.0, 21.0, 5.0)
  label(pen, "#fff4e4", "DEN", center + xy(0.0, -52.0), 13.0)
}

fn larder(pen: Pen, center: Vector) {
  for i in 0..7 {
    nut = center + xy(F64(i % 4) * 10.0 - 15.0 + F64(i / 4) * 5.0, 26.0 - F64(i / 4) * 8.0)
    oval(pen, if i % 2 == 0 { "#8a5a2e" } else { "#a3703a" }, nut, 5.0, 4.5)
  }
}

// A rock stands on the floor, with its point in the middle of the tunnel, where the lace runs.
fn rock(pen: Pen, curve: Curve, along: F64) {
  heading = curve.heading(along - 10.0, along + 10.0)
  upright = heading.angle() + (if heading.x < 0.0 { pi } else { 0.0 })
  (peak, foot) = (xy(0.0, 1.0), xy(3.0, 39.0))
  placed(pen, curve.at(along), upright, () => {
    shape(pen, "#b4bcc4", [peak, foot, xy(-17.0, 35.0), xy(-21.0, 22.0), xy(-10.0, 10.0)])
    shape(pen, "#7c8590", [
      peak,
      xy(8.0, 12.0),
      xy(15.0, 9.0),
      xy(23.0, 27.0),
      xy(16.0, 37.0),
      foot,
    ])
    shape(pen, "#e8edf1", [peak, xy(-2.0, 17.0), xy(-10.0, 10.0)])
  })
}

// Cuts each hole through the turf, and puts a signpost by each exit.
pub fn draw_openings(pen: Pen, level: Level) {
  claim before label(_, _, words, _, _) { words == "EXIT" }

  mound(pen, level.entrance())
  for tunnel in level.tunnels {
    if tunnel.ending != :exit { continue }
    mouth = level.curves[tunnel.id].end()
    board = mouth + xy(if mouth.x > world_width - 100.0 { -66.0 } else { 58.0 }, -42.0)
    line(pen, "#6b4a2e", 4.0, [board, xy(board.x, level.ground_at(board.x))])
    slab(pen, "#1f7a45", board, 52.0, 22.0, 5.0)
    label(pen, "#f4fff0", "EXIT", board, 13.0)
    mound(pen, mouth)
  }
}

fn mound(pen: Pen, mouth: Vector) {
  oval(pen, "#a87a4e", mouth, 38.0, 12.0)
  oval(pen, "#4a3320", mouth, 25.0, 7.0)
}

// The sky, the mountains and the meadow. Each fills the width from `left` to `right`.
import browser
import ../geometry/vector { Vector, xy }
import ../levels/level { Level }
import ./pen { Pen, disc, line, oval, scatter, shape }

const horizon = 240.0
const petals = ["#fff8e8", "#ffd84d", "#7d8cff", "#ff8fb1"]

pub fn draw_distance(pen: Pen, corner: Vector, size: Vector, seed: Int) {
  sky = pen.create_linear_gradient(0, corner.y - 40.0, 0, 180)
  sky.add_color_stop(0, "#62b0e6")
  sky.add_color_stop(1, "#e3f3f2")
  pen.fill_style = sky
  pen.fill_rect(corner.x, corner.y, size.x, size.y)
  disc(pen, "#fff6cf55", xy(1185.0, 44.0), 40.0)
  disc(pen, "#fff6cf", xy(1185.0, 44.0), 24.0)

  (left, right) = (corner.x, corner.x + size.x)
  for i in slots(left, right, 330.0) {
    cloud(
      pen,
      xy((F64(i) + scatter(i, seed)) * 330.0, corner.y * 0.6 + 25.0 + 40.0 * scatter(i, 2)),
    )
  }

  for i in slots(left, right, 170.0) {
    summit = xy((F64(i) + 0.6 * scatter(i, seed + 3)) * 170.0, 28.0 + 60.0 * scatter(i, seed + 4))
    mountain(pen, summit)
  }

  for i in slots(left, right, 260.0) {
    oval(pen, "#8dbb94", xy(F64(i) * 260.0, 215.0 + 25.0 * scatter(i, seed)), 230.0, 95.0)
  }
}

// The numbers of the evenly spaced places that cover a width, with one to spare at each side.
pub fn slots(left: F64, right: F64, spacing: F64) -> List<Int> {
  first = (left / spacing).floor().to_int_clamped() - 1
  List.filled_by(((right - left) / spacing).to_int_clamped(0, 10_000) + 4, i => first + i)
}

fn cloud(pen: Pen, center: Vector) {
  oval(pen, "#f6fbff", center, 46.0, 9.0)
  disc(pen, "#f6fbff", center + xy(-12.0, -8.0), 14.0)
  disc(pen, "#f6fbff", center + xy(11.0, -6.0), 11.0)
}

fn mountain(pen: Pen, summit: Vector) {
  height = horizon - summit.y
  foot = summit + xy(0.0, height)
  shape(pen, "#a3b9d3", [summit, foot + xy(height * 1.2, 0.0), foot - xy(height * 1.2, 0.0)])
  shape(pen, "#8ca4c3", [summit, foot + xy(height * 1.2, 0.0), foot + xy(height * 0.2, 0.0)])
  snow = [
    xy(0.0, 0.0), xy(36.0, 30.0), xy(17.0, 24.0), xy(6.0, 36.0), xy(-10.0, 23.0), xy(-33.0, 28.0),
  ]
  shape(pen, "#f7fbff", snow.map(corner => summit + corner))
}

pub fn draw_pines(pen: Pen, level: Level, left: F64, right: F64, seed: Int) {
  for i in slots(left, right, 46.0) {
    x = (F64(i) + scatter(i, 5)) * 46.0
    if scatter(i, seed + 6) < 0.62 or (x - level.entrance().x).abs() < 130.0 { continue }
    base = xy(x, level.ground_at(x))
    size = 11.0 + 9.0 * scatter(i, 7)
    line(pen, "#5b4130", 4.0, [base, base - xy(0.0, size)])
    for tier in 0..3 {
      bough = base - xy(0.0, size * (0.45 + 0.7 * F64(tier)))
      spread = xy(size * (1.0 - 0.22 * F64(tier)), 0.0)
      color = if i % 2 == 0 { "#3f7d5c" } else { "#4f9068" }
      shape(pen, color, [bough - spread, bough + spread, bough - xy(0.0, size * 1.3)])
    }
  }
}

pub fn draw_meadow(pen: Pen, level: Level, left: F64, right: F64) {
  surface = slots(left, right, 8.0).map(i => xy(F64(i) * 8.0, level.ground_at(F64(i) * 8.0)))
  line(pen, "#4d8a3c", 12.0, surface.map(point => point + xy(0.0, 6.0)))
  line(pen, "#7cbf4f", 9.0, surface.map(point => point + xy(0.0, 1.0)))
  for i, root in surface {
    tip = root + xy(6.0 * scatter(i, 8) - 3.0, -6.0 - 6.0 * scatter(i, 9))
    line(pen, "#7cbf4f", 2.0, [root, tip])
    if scatter(i, 10) > 0.84 { disc(pen, petals[i % petals.size], tip, 2.8) }
  }
}

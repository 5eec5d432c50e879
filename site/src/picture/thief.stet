// The marmot and the boot. Each part is drawn facing right, about its own origin.
import browser
import ../geometry/vector { Vector, xy }
import ../levels/level { Level, pixels }
import ../rules/chase { Chase }
import ../rules/fork { winded_below }
import ../rules/marmot { Mood }
import ../rules/trail { Trail }
import ./pen { Pen, disc, label, line, oval, placed, shape, slab }

const fur = "#c98d4b"
const dark_fur = "#8f5c2e"
const pale_fur = "#f0d3a0"
const ink = "#24150d"

// Where the parts of the body are. They follow the trail, so the body bends with the tunnel.
data Spine {
  boot: Vector,
  head: Vector,
  chest: Vector,
  middle: Vector,
  haunch: Vector,
  rump: Vector,
}

fn Spine.new(level: Level, trail: Trail) -> Spine {
  tip = pixels(trail.length)
  Spine {
    boot: level.place_on(trail, tip),
    head: level.place_on(trail, tip - 17.0),
    chest: level.place_on(trail, tip - 34.0),
    middle: level.place_on(trail, tip - 47.0),
    haunch: level.place_on(trail, tip - 60.0),
    rump: level.place_on(trail, tip - 73.0),
  }
}

fn Spine.heading(self) -> Vector { (@head - @haunch).unit() }

pub fn draw_running(pen: Pen, level: Level, chase: Chase, seconds: F64) {
  spine = Spine(level, chase.trail)
  mood = if chase.outcome is none { chase.marmot.mood } else { Mood.resting }
  stride = if mood == :sprinting { (seconds * 22.0).sin() } else { 0.0 }
  wag = (seconds * (if mood == :resting { 3.0 } else { 24.0 })).sin()
  breath = if mood == :resting { (seconds * 7.0).sin() } else { 0.0 }
  is_winded = chase.marmot.strength < winded_below

  facing(pen, spine.rump, spine.heading(), () => tail(pen, wag))
  body(pen, spine, stride, breath)
  facing(pen, spine.boot, spine.heading(), () => {
    placed(pen, xy(3.0, 3.0), stride * 0.12 - 0.2, () => boot(pen))
  })

  facing(pen, spine.head, spine.heading(), () => {
    placed(pen, xy(-2.0, stride - 4.0), 0.0, () => head(pen, is_drowsy: is_winded))
    if is_winded { sweat(pen, seconds) }
  })

  if mood == :bracing and chase.ticks > 0 { warning(pen, spine.head + xy(0.0, -36.0)) }
}

fn body(pen: Pen, spine: Spine, stride: F64, breath: F64) {
  heading = spine.heading()
  facing(pen, spine.haunch, heading, () => leg(pen, "#6d4422", -stride))
  facing(pen, spine.chest, heading, () => leg(pen, "#6d4422", stride))
  line(pen, dark_fur, 33.0 + breath, [spine.haunch, spine.middle, spine.chest])
  facing(pen, spine.middle, heading, () => {
    oval(pen, fur, xy(0.0, 3.0), 28.0, 14.0 + breath)
    oval(pen, pale_fur, xy(3.0, 11.0), 17.0, 6.0 + breath)
  })

  facing(pen, spine.haunch, heading, () => leg(pen, dark_fur, stride))
  facing(pen, spine.chest, heading, () => leg(pen, dark_fur, -stride))
}

fn warning(pen: Pen, center: Vector) {
  disc(pen, "#fff4dc", center, 11.0)
  label(pen, "#c2301f", "!", center, 17.0)
}

// It pops up out of a hole, as far as `risen` of its height, and scolds the hiker.
pub fn draw_standing(pen: Pen, hole: Vector, risen: F64, seconds: F64) {
  placed(pen, hole, 0.0, () => {
    pen.begin_path()
    pen.rect(-40, -90, 80, 93)
    pen.clip()
    pen.translate(0, 62.0 * (1.0 - risen))
    pen.scale(-1, 1)
    oval(pen, dark_fur, xy(0.0, -14.0), 20.0, 30.0)
    oval(pen, fur, xy(3.0, -13.0), 16.0, 27.0)
    oval(pen, pale_fur, xy(7.0, -9.0), 10.0, 18.0)
    line(pen, dark_fur, 7.0, [
      xy(3.0, -24.0),
      xy(16.0, -20.0),
      xy(23.0, -27.0 + 4.0 * (seconds * 14.0).sin()),
    ])
    placed(pen, xy(3.0, -46.0), -0.15, () => head(pen))
  })
}

pub fn draw_asleep(pen: Pen, bed: Vector, seconds: F64) {
  breath = (seconds * 2.5).sin()
  placed(pen, bed + xy(-4.0, 12.0), 0.0, () => {
    placed(pen, xy(26.0, 2.0), 0.0, () => boot(pen))
    placed(pen, xy(-26.0, 8.0), -0.3, () => tail(pen, 0.0))
    oval(pen, dark_fur, xy(-8.0, -breath), 27.0, 18.0 + breath)
    oval(pen, fur, xy(-7.0, 3.0 - breath), 24.0, 15.0 + breath)
    placed(pen, xy(14.0, -6.0), 0.3, () => {
      head(pen)
      disc(pen, fur, xy(4.0, -4.5), 3.4)
      line(pen, ink, 1.3, [xy(1.0, -5.0), xy(4.0, -3.5), xy(7.0, -5.0)])
    })
  })
}

// Turns a part to a heading, and mirrors it if that would leave it upside down.
fn facing(pen: Pen, origin: Vector, heading: Vector, draw: fn()) {
  placed(pen, origin, heading.angle(), () => {
    if heading.x < 0.0 { pen.scale(1, -1) }
    draw()
  })
}

fn tail(pen: Pen, wag: F64) {
  tip = xy(-20.0, -5.0 + 5.0 * wag)
  line(pen, dark_fur, 9.0, [xy(2.0, 0.0), xy(-9.0, wag), tip])
  disc(pen, "#5a381d", tip, 5.5)
}

fn leg(pen: Pen, color: Str, swing: F64) {
  paw = xy(swing * 9.0, 19.0 - 2.0 * swing.abs())
  line(pen, color, 8.0, [xy(0.0, 9.0), paw])
  oval(pen, "#4a2d17", paw + xy(2.5, 2.0), 6.0, 3.0)
}

fn head(pen: Pen, is_drowsy: Bool = false) {
  disc(pen, dark_fur, xy(-8.0, -11.0), 5.0)
  oval(pen, fur, xy(0.0, 0.0), 15.0, 13.0)
  disc(pen, "#5a381d", xy(-8.5, -11.5), 2.4)
  slab(pen, "#fffaf0", xy(11.5, 9.5), 5.0, 8.0, 1.5)
  oval(pen, pale_fur, xy(9.0, 3.0), 9.0, 6.0)
  oval(pen, ink, xy(16.0, -0.5), 3.2, 2.6)
  disc(pen, ink, xy(4.0, -4.5), 2.8)
  disc(pen, "#ffffff", xy(4.8, -5.3), 1.0)
  if is_drowsy { slab(pen, dark_fur, xy(4.0, -6.6), 7.5, 3.6, 1.5) }
  line(pen, "#6d4422", 0.7, [xy(-1.0, 2.0), xy(8.0, 3.5), xy(0.0, 7.0)])
}

fn sweat(pen: Pen, seconds: F64) {
  for drop in 0..3 {
    age = (seconds * 1.4 + F64(drop) / 3.0).floor_mod(1.0)
    spot = xy(-4.0 - age * (8.0 + 9.0 * F64(drop)), -17.0 - 42.0 * age * (1.0 - age))
    disc(pen, "rgb(170 225 255 / {1.0 - age})", spot, 2.6)
  }
}

// The boot's origin is where its lace is tied.
pub fn boot(pen: Pen) {
  upper = [
    xy(-7.0, -11.0), xy(5.0, -12.0), xy(8.0, -1.0), xy(21.0, 4.0), xy(22.0, 11.0), xy(-8.0, 11.0),
  ]
  shape(pen, "#d6452f", upper)
  oval(pen, "#a92f1f", xy(17.0, 7.0), 5.5, 4.5)
  line(pen, "#f3d9a8", 3.0, [xy(-7.0, -11.0), xy(5.0, -12.0)])
  line(pen, "#e8c98a", 4.0, [xy(-7.0, 12.0), xy(22.0, 12.0)])
  line(pen, "#fff6e2", 1.3, [
    xy(2.0, -7.0), xy(6.0, -5.0), xy(3.0, -2.0), xy(9.0, 0.0), xy(7.0, 3.0),
  ])
}

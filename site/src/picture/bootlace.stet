// The lace, drawn along the trail a stretch at a time.
import browser
import ../geometry/vector { Vector, ease, xy }
import ../levels/level { Level, pixels }
import ../rules/chase { Chase }
import ../rules/fork { tight_from }
import ../rules/lace { Stretch, holds_when_new, is_out, stretch_count, stretch_length }
import ./pen { Pen, disc, label, line, scatter }

// A stretch goes from cream through yellow to red as it wears. This gives a hue and a lightness.
pub fn wear_color(wear: Int) -> (Int, Int) {
  worn = min(wear * 100 / holds_when_new, 60)
  (48 - worn * worn / 80, 92 - min(worn, 24) * 3 / 2)
}

fn color_of(chase: Chase, stretch: Stretch) -> Text {
  (hue, lightness) = wear_color(chase.lace.wear_on(stretch))
  "hsl({hue} 100% {lightness}%)"
}

// 1 for a lace with no tension, falling to 0 as it becomes tight.
fn slackness(chase: Chase) -> F64 { 1.0 - ease(F64(chase.tension) / F64(tight_from)) }

// Where the lace is at a distance from the boot. When it's slack it droops toward the floor, except
// where a rock or one of its ends holds it up.
fn lace_at(level: Level, chase: Chase, supports: [F64], behind: F64) -> Vector {
  along = pixels(chase.trail.length) - behind
  clearance = supports.map(support => (support - behind).abs()).min() else 0.0
  droop = slackness(chase) * ease(clearance / 45.0)
  wave = xy(5.0 * (behind / 13.0).cos(), 11.0 + 5.0 * (behind / 19.0).sin())
  level.place_on(chase.trail, along) + wave * droop
}

pub fn draw(pen: Pen, level: Level, chase: Chase, hands: Vector) {
  length = pixels(chase.trail.length)
  supports = chase.trail.rocks_behind().map(pixels) + [0.0, length]
  for stretch in 1..=stretch_count {
    if not is_out(stretch, chase.trail.length) { break }
    near = pixels((stretch - 1) * stretch_length)
    far = min(pixels(stretch * stretch_length), length)
    points =
      List.filled_by(21, i => lace_at(level, chase, supports, near + (far - near) * F64(i) / 20.0))
    if far == length { draw_to_hands(pen, chase, stretch, level.entrance(), hands) }
    draw_stretch(pen, chase, stretch, points)
    if far - near > 80.0 {
      draw_number(pen, chase, stretch, lace_at(level, chase, supports, near + 50.0))
    }
  }
}

fn draw_to_hands(pen: Pen, chase: Chase, stretch: Stretch, entrance: Vector, hands: Vector) {
  points = List.filled_by(9, i => {
    share = F64(i) / 8.0
    entrance.toward(hands, share) + xy(0.0, 50.0 * share * (1.0 - share) * slackness(chase))
  })

  line(pen, "#24150d88", 5.0, points)
  line(pen, color_of(chase, stretch), 3.0, points)
}

// A worn stretch is thinner, and has loose fibers.
fn draw_stretch(pen: Pen, chase: Chase, stretch: Stretch, points: [Vector]) {
  worn = F64(chase.lace.wear_on(stretch)) / F64(holds_when_new)
  color = color_of(chase, stretch)
  if slackness(chase) == 0.0 { line(pen, "#b98cff70", 10.0, points) }
  line(pen, color, 4.0 - 2.4 * worn, points)
  for i, point in points {
    if scatter(i, stretch) < worn * 1.6 - 0.08 {
      fiber = xy(scatter(i, stretch + 30) - 0.5, scatter(i, stretch + 60) - 0.5).unit() * 7.0
      line(pen, color, 1.0, [point, point + fiber])
    }
  }

  disc(pen, "#a98a66", points[0], 3.2)
}

fn draw_number(pen: Pen, chase: Chase, stretch: Stretch, center: Vector) {
  disc(pen, color_of(chase, stretch), center, 8.5)
  label(pen, "#24150d", "{stretch}", center, 10.5)
}

// Fluff flies from each rock while it's sawing at the lace.
pub fn draw_rubbing(pen: Pen, level: Level, chase: Chase, seconds: F64) {
  is_moving = chase.marmot.mood == :sprinting or chase.marmot.pace(chase.tension) != 0
  if not is_moving or chase.outcome is not none { return }
  for behind in chase.trail.rocks_behind() {
    rock = level.place_on(chase.trail, pixels(chase.trail.length - behind))
    for speck in 0..chase.tension / 700 {
      age = (seconds * 2.6 + scatter(speck, 1)).floor_mod(1.0)
      flight = xy(56.0 * scatter(speck, 2) - 28.0, 34.0 * age - 22.0 - 26.0 * scatter(speck, 3))
      disc(pen, "rgb(255 206 110 / {1.0 - age * age})", rock + flight * age, 1.9)
    }
  }
}

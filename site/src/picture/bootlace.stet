// The lace, drawn along the trail a stretch at a time.
import browser
import ../geometry/vector { Vector, ease, xy }
import ../levels/level { Level, pixels }
import ../rules/chase { Chase }
import ../rules/fork { tight_from }
import ../rules/lace { Stretch, holds_when_new, lace_length, stretch_count, stretch_length }
import ../rules/outlook { is_straining }
import ./pen { Pen, disc, label, line, scatter }

// Some or all of the lace, in pixels. It's only in pieces, or pulled in without the marmot, once a
// chase is over.
pub data Piece {
  // Its ends, as distances from the boot.
  from: F64 = 0.0,
  to: F64 = pixels(lace_length),
  pulled_in: F64 = 0.0,
  // This is 1 with no tension, and 0 once the lace is tight.
  slackness: F64,
  hands: Vector? = none,
}

pub fn whole(chase: Chase, hands: Vector) -> Piece {
  Piece { slackness: 1.0 - ease(F64(chase.tension) / F64(tight_from)), hands }
}

// A stretch goes from cream through yellow to red as it wears. This gives a hue and a lightness.
pub fn wear_color(wear: Int) -> (Int, Int) {
  worn = min(wear * 100 / holds_when_new, 60)
  (48 - worn * worn / 80, 92 - min(worn, 24) * 3 / 2)
}

fn color_of(chase: Chase, stretch: Stretch) -> Text {
  (hue, lightness) = wear_color(chase.lace.wear_on(stretch))
  "hsl({hue} 100% {lightness}%)"
}

pub fn draw(pen: Pen, level: Level, chase: Chase, piece: Piece) {
  length = pixels(chase.trail.length) - piece.pulled_in
  supports =
    chase.trail.rocks_behind().map(rock => pixels(chase.trail.length - rock)) + [0.0, length]
  var numbers = List<(Stretch, Vector)>()
  for stretch in reverse 1..=stretch_count {
    near = max(pixels((stretch - 1) * stretch_length), piece.from)
    far = min(min(pixels(stretch * stretch_length), piece.to), length)
    if near >= far { continue }
    points = List.filled_by(21, i => {
      behind = near + (far - near) * F64(i) / 20.0
      level.place_on(chase.trail, length - behind)
        + droop(supports, length, behind) * piece.slackness
    })

    if far == length and piece.hands is some(hands) {
      draw_to_hands(pen, color_of(chase, stretch), level.entrance(), hands, piece.slackness)
    }

    if piece.slackness == 0.0 { line(pen, glow(chase), 10.0, points) }
    draw_stretch(pen, chase, stretch, points)
    if far - near > 70.0 { numbers.push((stretch, points[10])) }
  }

  // These go on last, since the lace may cross itself.
  for (stretch, center) in numbers { draw_number(pen, chase, stretch, center) }
}

// A slack lace lies in waves on the floor, except where a rock or one of its ends holds it up.
// `supports` has how far each of those is from the entrance.
fn droop(supports: [F64], length: F64, behind: F64) -> Vector {
  clearance = supports.map(support => (support - (length - behind)).abs()).min() else 0.0
  xy(5.0 * (behind / 13.0).cos(), 11.0 + 5.0 * (behind / 19.0).sin()) * ease(clearance / 45.0)
}

fn glow(chase: Chase) -> Str {
  if is_straining(chase) { "#ff4a35c0" } else { "#b98cff70" }
}

fn draw_to_hands(pen: Pen, color: Str, entrance: Vector, hands: Vector, slackness: F64) {
  points = List.filled_by(9, i => {
    share = F64(i) / 8.0
    entrance.toward(hands, share) + xy(0.0, 50.0 * share * (1.0 - share) * slackness)
  })

  line(pen, "#24150d88", 5.0, points)
  line(pen, color, 3.0, points)
}

// A worn stretch is thinner, and has loose fibers.
fn draw_stretch(pen: Pen, chase: Chase, stretch: Stretch, points: [Vector]) {
  worn = F64(chase.lace.wear_on(stretch)) / F64(holds_when_new)
  color = color_of(chase, stretch)
  line(pen, color, 4.0 - 2.4 * worn, points)
  for i, point in points {
    if scatter(i, stretch) < worn * 1.6 - 0.08 {
      fiber = xy(scatter(i, stretch + 30) - 0.5, scatter(i, stretch + 60) - 0.5).unit() * 7.0
      line(pen, color, 1.0, [point, point + fiber])
    }
  }

  disc(pen, "#a98a66", points[0], 3.2)
}

// The stretch that's about to go has a red ring round its number.
fn draw_number(pen: Pen, chase: Chase, stretch: Stretch, center: Vector) {
  if is_straining(chase) and stretch == chase.weakest() { disc(pen, "#ff4a35", center, 14.0) }
  disc(pen, color_of(chase, stretch), center, 8.5)
  label(pen, "#24150d", "{stretch}", center, 10.5)
}

// Fluff flies from each rock while it's sawing at the lace.
pub fn draw_rubbing(pen: Pen, level: Level, chase: Chase, seconds: F64) {
  if chase.marmot.mood != :sprinting and chase.marmot.pace(chase.tension) == 0 { return }
  for behind in chase.trail.rocks_behind() {
    rock = level.place_on(chase.trail, pixels(chase.trail.length - behind))
    for speck in 0..chase.tension / 700 {
      age = (seconds * 2.6 + scatter(speck, 1)).floor_mod(1.0)
      flight = xy(56.0 * scatter(speck, 2) - 28.0, 34.0 * age - 22.0 - 26.0 * scatter(speck, 3))
      disc(pen, "rgb(255 206 110 / {1.0 - age * age})", rock + flight * age, 1.9)
    }
  }
}

// The lace, drawn along the trail a stretch at a time.
import browser
import ../geometry/vector { Vector, xy }
import ../levels/level { Level, pixels }
import ../rules/chase { Chase }
import ../rules/lace { Stretch, holds_when_new }
import ../rules/outlook { advice, is_straining }
import ./pen { Pen, disc, label, line, scatter }
import ./strands { Piece, lay_out, to_hands }

const fiber_width = 1.0
const ring_radius = 14.0

// A stretch goes from cream through yellow to red as it wears. This gives a hue and a lightness.
pub fn wear_color(wear: Int) -> (Int, Int) {
  worn = min(wear * 100 / holds_when_new, 60)
  (48 - worn * worn / 80, 92 - min(worn, 24) * 3 / 2)
}

fn color_of(chase: Chase, stretch: Stretch) -> Text {
  (hue, lightness) = wear_color(chase.lace.wear_on(stretch))
  "hsl({hue} 100% {lightness}%)"
}

pub fn draw(pen: Pen, level: Level, chase: Chase, piece: Piece) {
  // Each strand is drawn through all of its points, in the color of its own stretch's wear.
  spec laid = lay_out(level, chase, piece)
  claim every strand in laid {
    any line(_, color, _, points) returned _ {
      color == color_of(chase, strand.stretch) and identical(points, strand.points)
    }
  }

  // Apart from loose fibers, no line goes anywhere but along a strand or up to the hiker's hands.
  claim before line(_, _, width, points) {
    width == fiber_width
      or (any strand in laid { identical(points, strand.points) })
      or (piece.hands is some(hands) and identical(points, to_hands(level, hands, piece.slackness)))
  }

  // Each tag has its own stretch's number, and nothing else is written on the lace.
  claim every strand in laid {
    if strand.tag is some(center) { label(words: "{strand.stretch}", center: center) called }
  }

  claim before label(_, _, words, center, _) {
    any strand in laid {
      words == "{strand.stretch}" and identical(strand.tag, some(center))
    }
  }

  strands = lay_out(level, chase, piece)
  halo = glow(chase)
  for strand in strands {
    if strand.is_at_entrance and piece.hands is some(hands) {
      draw_to_hands(pen, color_of(chase, strand.stretch), to_hands(level, hands, piece.slackness))
    }

    if piece.slackness == 0.0 { line(pen, halo, 10.0, strand.points) }
    draw_stretch(pen, chase, strand.stretch, strand.points)
  }

  // These go on last, since the lace may cross itself.
  for strand in strands {
    if strand.tag is some(center) { draw_number(pen, chase, strand.stretch, center) }
  }
}

fn glow(chase: Chase) -> Str {
  if is_straining(chase) { "#ff4a35c0" } else { "#b98cff70" }
}

fn draw_to_hands(pen: Pen, color: Str, points: [Vector]) {
  line(pen, "#24150d88", 5.0, points)
  line(pen, color, 3.0, points)
}

// A worn stretch is thinner, and has loose fibers.
fn draw_stretch(pen: Pen, chase: Chase, stretch: Stretch, points: [Vector]) {
  worn = F64(chase.lace.wear_on(stretch)) / F64(holds_when_new)
  color = color_of(chase, stretch)
  line(pen, color, 4.0 - 2.4 * worn, points)
  for i, point in points {
    if scatter(i, stretch) < worn * 1.6 - 0.08 {
      fiber = xy(scatter(i, stretch + 30) - 0.5, scatter(i, stretch + 60) - 0.5).unit() * 7.0
      line(pen, color, fiber_width, [point, point + fiber])
    }
  }

  disc(pen, "#a98a66", points[0], 3.2)
}

// The stretch that's about to go has a red ring round its number, even if it's too short for a tag.
// One that's still on the reel is shown at the entrance.
pub fn draw_warning(pen: Pen, level: Level, chase: Chase, piece: Piece) {
  claim (disc(radius: ring_radius) called) == (advice(chase) is :let_go(_) | :weak_stretch_next(_))
  claim if advice(chase) is :let_go(stretch) | :weak_stretch_next(stretch) {
    label(words: "{stretch}") called
  }

  claim before label(_, _, _, center, _) { disc(center: center, radius: ring_radius) called }

  :let_go(stretch) | :weak_stretch_next(stretch) = advice(chase) else return
  strands = lay_out(level, chase, piece)
  center = strands.first_where(strand => strand.stretch == stretch)?.middle() else level.entrance()
  disc(pen, "#ff4a35", center, ring_radius)
  draw_number(pen, chase, stretch, center)
}

fn draw_number(pen: Pen, chase: Chase, stretch: Stretch, center: Vector) {
  disc(pen, color_of(chase, stretch), center, 8.5)
  label(pen, "#24150d", "{stretch}", center, 10.5)
}

// Fluff flies from each rock while it's sawing at the lace.
pub fn draw_rubbing(pen: Pen, level: Level, chase: Chase, seconds: F64) {
  if chase.marmot.mood != :sprinting and chase.marmot.pace(chase.tension) == 0 { return }
  for behind in chase.trail.rocks_behind() {
    rock = level.place_on(chase.trail, pixels(chase.trail.length - behind))
    for speck in 0..chase.tension / 700 {
      age = (seconds * 2.6 + scatter(speck, 1)).floor_mod(1.0)
      flight = xy(56.0 * scatter(speck, 2) - 28.0, 34.0 * age - 22.0 - 26.0 * scatter(speck, 3))
      disc(pen, "rgb(255 206 110 / {1.0 - age * age})", rock + flight * age, 1.9)
    }
  }
}

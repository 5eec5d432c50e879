// The signs at the next fork, which show where each of the marmot's urges would take it.
import browser
import ../geometry/curve { Curve }
import ../geometry/vector { xy }
import ../levels/level { Level }
import ../rules/chase { Chase }
import ../rules/fork { Urge }
import ./pen { Pen, disc, label, line, placed, set_font, slab }
import ./signposts { Sign, signs_ahead }

table color_of(urge: Urge) -> Str {
  :bolt  => "#c9a4ff"
  :dive  => "#6cc4ff"
  :climb => "#8fe08a"
}

pub fn draw(pen: Pen, level: Level, chase: Chase) {
  // Each sign's words are written in its own place, and no others are.
  spec posted = signs_ahead(level, chase)
  claim every sign in posted { label(words: sign.words, center: sign.center) called }
  claim before label(_, _, words, center, _) {
    any sign in posted { words == sign.words and identical(center, sign.center) }
  }

  for sign in signs_ahead(level, chase) { draw_sign(pen, sign) }
}

pub fn draw_arrows(pen: Pen, level: Level, chase: Chase, seconds: F64) {
  // The arrows go down the lit sign's way, and no other.
  spec posted = signs_ahead(level, chase)
  claim if any sign in posted { sign.is_lit } { arrows called }
  claim before arrows(_, curve, _, _) {
    any sign in posted { sign.is_lit and identical(curve, level.curves[sign.way.id]) }
  }

  for sign in signs_ahead(level, chase) {
    if sign.is_lit {
      arrows(pen, level.curves[sign.way.id], color_of(sign.urge), seconds)
    }
  }
}

// Arrows stream from the fork down the way that the marmot would take now.
fn arrows(pen: Pen, curve: Curve, color: Str, seconds: F64) {
  disc(pen, color, curve.at(0.0), 5.0)
  for i in 0..4 {
    along = 12.0 + (F64(i) + (seconds * 1.6).floor_mod(1.0)) * 17.0
    placed(pen, curve.at(along), curve.heading(along - 4.0, along + 4.0).angle(), () => {
      pen.global_alpha = ((80.0 - along) / 20.0).clamp(0.0, 1.0)
      line(pen, color, 3.5, [xy(-4.0, -7.0), xy(3.0, 0.0), xy(-4.0, 7.0)])
    })
  }
}

fn draw_sign(pen: Pen, sign: Sign) {
  color = color_of(sign.urge)
  set_font(pen, 12.0)
  width = pen.measure_text(sign.words).width + 18.0
  slab(pen, color, sign.center, width, 21.0, 10.5)
  if not sign.is_lit { slab(pen, "#21150f", sign.center, width - 3.0, 18.0, 9.0) }
  label(pen, if sign.is_lit { "#21150f" } else { color }, sign.words, sign.center, 12.0)
}

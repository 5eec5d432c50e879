// The signs at the next fork, which show where each of the marmot's urges would take it.
import browser
import ../geometry/curve { Curve }
import ../geometry/vector { Vector, xy }
import ../levels/level { Level }
import ../rules/chase { Chase }
import ../rules/fork { Urge, way_for }
import ../rules/outlook { last_without_choice }
import ./pen { Pen, disc, label, line, placed, set_font, slab }

const sign_distance = 112.0

table color_of(urge: Urge) -> Str {
  :bolt  => "#c9a4ff"
  :dive  => "#6cc4ff"
  :climb => "#8fe08a"
}

table cause_of(urge: Urge) -> Str {
  :bolt  => "tight"
  :dive  => "slack, fresh"
  :climb => "slack, winded"
}

pub fn draw(pen: Pen, level: Level, chase: Chase, seconds: F64) {
  came_by = last_without_choice(chase)
  for way in came_by.ways_on(chase.burrow) {
    curve = level.curves[way.id]
    urges = Urge.all.filter(urge => way_for(urge, chase.burrow, came_by) == some(way))
    if urges.has(chase.urge()) { arrows(pen, curve, color_of(chase.urge()), seconds) }

    // Signs hang from the roof of a level tunnel, where they won't hide a rock.
    lift =
      12.0 * F64(urges.size) * curve.heading(sign_distance - 10.0, sign_distance + 10.0).x.powi(2)
    for row, urge in urges {
      offset = xy(0.0, 23.0 * (F64(row) - F64(urges.size - 1) / 2.0) - lift)
      sign(pen, urge, curve.at(sign_distance) + offset, is_lit: urge == chase.urge())
    }
  }
}

// Arrows stream from the fork down the way that the marmot would take now.
fn arrows(pen: Pen, curve: Curve, color: Str, seconds: F64) {
  disc(pen, color, curve.at(0.0), 5.0)
  for i in 0..4 {
    along = 12.0 + (F64(i) + (seconds * 1.6).floor_mod(1.0)) * 17.0
    placed(pen, curve.at(along), curve.heading(along - 4.0, along + 4.0).angle(), () => {
      pen.global_alpha = ((80.0 - along) / 20.0).clamp(0.0, 1.0)
      line(pen, color, 3.5, [xy(-4.0, -7.0), xy(3.0, 0.0), xy(-4.0, 7.0)])
    })
  }
}

fn sign(pen: Pen, urge: Urge, center: Vector, is_lit: Bool = false) {
  set_font(pen, 12.0)
  width = pen.measure_text(cause_of(urge)).width + 18.0
  slab(pen, color_of(urge), center, width, 21.0, 10.5)
  if not is_lit { slab(pen, "#21150f", center, width - 3.0, 18.0, 9.0) }
  label(pen, if is_lit { "#21150f" } else { color_of(urge) }, cause_of(urge), center, 12.0)
}

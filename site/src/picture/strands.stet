// Where each stretch of the lace lies in the picture.
import ../geometry/vector { Vector, ease, xy }
import ../levels/level { Level, pixels }
import ../rules/chase { Chase }
import ../rules/fork { tight_from }
import ../rules/lace { Stretch, lace_length, stretch_count, stretch_length }

// Some or all of the lace, in pixels. It's only in pieces, or pulled in without the marmot, once a
// chase is over.
pub data Piece {
  // Its ends, as distances from the boot.
  from: F64 = 0.0,
  to: F64 = pixels(lace_length),
  pulled_in: F64 = 0.0,
  // This is 1 with no tension, and 0 once the lace is tight.
  slackness: F64,
  hands: Vector? = none,
}

pub fn whole(chase: Chase, hands: Vector) -> Piece {
  Piece { slackness: 1.0 - ease(F64(chase.tension) / F64(tight_from)), hands }
}

// As much of a stretch as is in the burrow. Its points start at the end that's nearer the boot. Its
// number goes on its tag, unless it's too short for one.
pub data Strand { stretch: Stretch, points: List<Vector>, tag: Vector?, is_at_entrance: Bool }

pub fn Strand.middle(self) -> Vector { @points[@points.size / 2] }

// The strands run from the entrance to the boot.
pub fn lay_out(level: Level, chase: Chase, piece: Piece) -> List<Strand> {
  length = pixels(chase.trail.length) - piece.pulled_in
  supports =
    chase.trail.rocks_behind().map(rock => pixels(chase.trail.length - rock)) + [0.0, length]
  var strands = List<Strand>()
  for stretch in reverse 1..=stretch_count {
    near = max(pixels((stretch - 1) * stretch_length), piece.from)
    far = min(min(pixels(stretch * stretch_length), piece.to), length)
    if near >= far { continue }
    points = List.filled_by(21, i => {
      behind = near + (far - near) * F64(i) / 20.0
      level.place_on(chase.trail, length - behind)
        + droop(supports, length, behind) * piece.slackness
    })

    tag = if far - near > 70.0 { some(points[10]) } else { none }
    strands.push(Strand { stretch, points, tag, is_at_entrance: far == length })
  }

  strands
}

// A slack lace lies in waves on the floor, except where a rock or one of its ends holds it up.
// `supports` has how far each of those is from the entrance.
fn droop(supports: [F64], length: F64, behind: F64) -> Vector {
  clearance = supports.map(support => (support - (length - behind)).abs()).min() else 0.0
  xy(5.0 * (behind / 13.0).cos(), 11.0 + 5.0 * (behind / 19.0).sin()) * ease(clearance / 45.0)
}

// The lace that's above the ground, from the entrance to the hiker's hands.
pub fn to_hands(level: Level, hands: Vector, slackness: F64) -> List<Vector> {
  List.filled_by(9, i => {
    share = F64(i) / 8.0
    level.entrance().toward(hands, share) + xy(0.0, 50.0 * share * (1.0 - share) * slackness)
  })
}

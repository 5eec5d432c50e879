// The hiker, who stands by the entrance in one boot and one sock.
import browser
import ../geometry/vector { Vector, ease, polar, xy }
import ../levels/level { Level, pixels }
import ../rules/chase { Chase }
import ../rules/lace { holds_when_new }
import ./pen { Pen, disc, line, oval, placed, slab }
import ./thief

const skin = "#f0b98d"
const jacket = "#f2b632"

// Each joint's offset from the ground between the feet.
pub data Pose { hips: Vector, lean: F64, hands: Vector, feet: Vector = Vector {} }

pub fn stand(level: Level) -> Vector {
  x = level.entrance().x - 72.0
  xy(x, level.ground_at(x))
}

// The harder the pull, the further back the hiker leans.
pub fn reeling(chase: Chase) -> Pose {
  strain = F64(chase.tension) / F64(holds_when_new)
  Pose {
    hips: xy(-12.0 * strain, -36.0 + 7.0 * strain),
    lean: 0.25 - 0.85 * strain,
    hands: xy(36.0 - 26.0 * strain, -46.0 - 4.0 * strain),
  }
}

pub fn cheering(seconds: F64) -> Pose {
  hop = xy(0.0, -12.0 * (seconds * 7.0).sin().abs())
  Pose { hips: hop + xy(0.0, -38.0), lean: -0.1, hands: hop + xy(24.0, -82.0), feet: hop }
}

// With nothing left to pull against, the hiker sits down hard.
pub fn falling(chase: Chase, seconds: F64) -> Pose {
  (before, share) = (reeling(chase), ease(seconds / 0.3))
  Pose {
    hips: before.hips.toward(xy(-16.0, -8.0), share),
    lean: before.lean + (-0.35 - before.lean) * share,
    hands: before.hands.toward(xy(2.0, -26.0), share),
    feet: xy(16.0 * share, 0.0),
  }
}

pub fn draw(pen: Pen, level: Level, chase: Chase, pose: Pose) {
  placed(pen, stand(level), 0.0, () => {
    legs(pen, pose)
    placed(pen, pose.hips, pose.lean, () => torso(pen))
    reel(pen, pose.hands, pixels(chase.trail.length) / 9.0)
    shoulder = pose.hips + xy(pose.lean.sin(), -pose.lean.cos()) * 24.0
    line(pen, "#d99a1e", 7.5, [
      shoulder,
      shoulder.toward(pose.hands, 0.45) + xy(0.0, 5.0),
      pose.hands,
    ])
    disc(pen, skin, pose.hands, 4.2)
  })
}

fn legs(pen: Pen, pose: Pose) {
  (shod, bare) = (pose.feet + xy(-13.0, -10.0), pose.feet + xy(15.0, -5.0))
  for foot in [shod, bare] {
    knee = pose.hips.toward(foot, 0.5) + xy(5.0, -1.0)
    line(pen, skin, 7.0, [knee, foot])
    line(pen, "#35566e", 11.0, [pose.hips, knee])
  }

  placed(pen, shod, 0.0, () => {
    pen.scale(0.75, 0.75)
    thief.boot(pen)
  })

  line(pen, "#fffaf0", 7.5, [bare + xy(-1.0, -7.0), bare, bare + xy(9.0, 1.0)])
  line(pen, "#3b82c4", 2.0, [bare + xy(-4.0, -6.0), bare + xy(2.0, -7.0)])
  disc(pen, skin, bare + xy(12.5, 0.0), 2.4)
}

fn torso(pen: Pen) {
  slab(pen, "#2f7a68", xy(-15.0, -16.0), 16.0, 28.0, 6.0)
  disc(pen, "#d6452f", xy(-16.0, -33.0), 6.0)
  slab(pen, jacket, xy(0.0, -14.0), 20.0, 33.0, 8.0)
  disc(pen, skin, xy(2.0, -39.0), 10.0)
  disc(pen, "#e39a6c", xy(12.0, -37.5), 2.6)
  disc(pen, "#24150d", xy(7.0, -40.5), 1.4)
  slab(pen, "#56703a", xy(1.0, -50.0), 18.0, 10.0, 4.0)
  oval(pen, "#445a2d", xy(2.0, -46.0), 16.0, 2.8)
  line(pen, "#d6452f", 2.0, [xy(-5.0, -49.0), xy(-12.0, -59.0)])
}

fn reel(pen: Pen, center: Vector, turn: F64) {
  disc(pen, "#6b4a2e", center, 11.0)
  disc(pen, "#f7ecd6", center, 8.0)
  line(pen, "#6b4a2e", 3.0, [center - polar(turn, 14.0), center + polar(turn, 14.0)])
}

// How each chase ends. `elapsed` is the seconds since it did.
import browser
import math { pi, tau }
import ../geometry/vector { Vector, ease, polar, xy }
import ../levels/level { Level, pixels }
import ../rules/chase { Chase, Outcome }
import ../rules/lace { Stretch, stretch_length }
import ./bootlace
import ./hiker
import ./pen { Pen, label, line, placed, scatter, shape, slab }
import ./strands { Piece }
import ./thief

const reeling_home_seconds = 1.3
const confetti_colors = ["#ffd84d", "#ff6a55", "#6cc4ff", "#8fe08a", "#c9a4ff"]

pub fn draw(pen: Pen, level: Level, chase: Chase, outcome: Outcome, elapsed: F64) {
  // The burst names the stretch that snapped, and there's none unless one did.
  claim if outcome is :snapped(stretch) { label(words: "Stretch {stretch}") called }
  claim before burst(_, _, _, words) {
    outcome is :snapped(stretch) and words == "Stretch {stretch}"
  }

  match outcome {
    :boot_back => boot_back(pen, level, chase, elapsed)
    :snapped(stretch) => snapped(pen, level, chase, stretch, elapsed)
    :reached_den => reached_den(pen, level, chase, elapsed)
    :out_of_lace => out_of_lace(pen, level, chase, elapsed)
    :stuck => stuck(pen, level, chase, elapsed)
  }
}

// The place that's most worth watching, for a camera that can't show everything.
pub fn focus(level: Level, chase: Chase, elapsed: F64) -> Vector {
  length = pixels(chase.trail.length)
  behind = match chase.outcome {
    some(:boot_back) => length * ease(elapsed / reeling_home_seconds)
    some(:snapped(stretch)) => break_in(chase, stretch) * ease(elapsed / 0.5)
    else => 0.0
  }

  level.place_on(chase.trail, length - behind)
}

// The marmot lets go at the exit, and the boot is reeled home through the tunnels.
fn boot_back(pen: Pen, level: Level, chase: Chase, elapsed: F64) {
  length = pixels(chase.trail.length)
  thief.draw_standing(pen, level.place_on(chase.trail, length), ease(elapsed / 0.35), elapsed)
  cheering = elapsed - reeling_home_seconds
  pose = if cheering < 0.0 { hiker.reeling(chase) } else { hiker.cheering(cheering) }
  hands = hiker.stand(level) + pose.hands
  hiker.draw(pen, level, chase, pose)
  if cheering < 0.0 {
    pulled_in = length * ease(elapsed / reeling_home_seconds)
    bootlace.draw(pen, level, chase, Piece { pulled_in, slackness: 0.1, hands })
    placed(pen, focus(level, chase, elapsed), (elapsed * 25.0).sin() * 0.5, () => thief.boot(pen))
  } else {
    placed(pen, hands + xy(-4.0, -16.0), -0.3, () => thief.boot(pen))
    confetti(pen, hands, cheering)
  }
}

fn confetti(pen: Pen, source: Vector, elapsed: F64) {
  if elapsed > 2.0 { return }
  for i in 0..60 {
    throw = polar(-pi * scatter(i, 1), 60.0 + 150.0 * scatter(i, 2))
    place = source + throw * elapsed + xy(0.0, 90.0 * elapsed * elapsed)
    placed(pen, place, elapsed * 9.0 + F64(i), () => {
      pen.global_alpha = min(2.0 - elapsed, 1.0)
      slab(pen, confetti_colors[i % confetti_colors.size], Vector {}, 7.0, 4.0, 1.0)
    })
  }
}

// How far behind the boot the lace parts. It's near the far end of the stretch, since the marmot
// hides most of the first.
fn break_in(chase: Chase, stretch: Stretch) -> F64 {
  min(pixels(stretch * stretch_length) - 3.0, pixels(chase.trail.length))
}

fn snapped(pen: Pen, level: Level, chase: Chase, stretch: Stretch, elapsed: F64) {
  // Both pieces of the lace end at the break.
  spec cut = break_in(chase, stretch)
  claim before bootlace.draw(_, _, _, piece) {
    identical(piece.to, cut) or identical(piece.from, cut)
  }

  pose = hiker.falling(chase, elapsed)
  parting = break_in(chase, stretch)
  slackness = ease(elapsed / 0.4)
  hands = hiker.stand(level) + pose.hands
  bootlace.draw(pen, level, chase, Piece { to: parting, slackness })
  bootlace.draw(pen, level, chase, Piece {
    from: parting,
    pulled_in: 55.0 * slackness,
    slackness,
    hands,
  })

  thief.draw_running(pen, level, chase, elapsed)
  hiker.draw(pen, level, chase, pose)

  spot = level.place_on(chase.trail, pixels(chase.trail.length) - parting)
  burst(pen, spot + xy(0.0, -52.0), ease(elapsed / 0.15), "Stretch {stretch}")
  line(pen, "#ffd84d", 2.0, [spot + xy(0.0, -30.0), spot])
}

fn burst(pen: Pen, center: Vector, size: F64, words: Str) {
  spikes = List.filled_by(24, i => {
    reach = polar(F64(i) * tau / 24.0, if i % 2 == 0 { size } else { size * 0.72 })
    center + xy(reach.x * 66.0, reach.y * 32.0)
  })

  shape(pen, "#ffd84d", spikes)
  label(pen, "#8f1d12", words, center, 13.0)
}

fn reached_den(pen: Pen, level: Level, chase: Chase, elapsed: F64) {
  pose = hiker.falling(chase, elapsed * 0.4)
  hands = hiker.stand(level) + pose.hands
  bootlace.draw(pen, level, chase, Piece { slackness: 1.0, hands })
  hiker.draw(pen, level, chase, pose)
  bed = focus(level, chase, elapsed)
  thief.draw_asleep(pen, bed, elapsed)
  for i in 0..3 {
    age = (elapsed * 0.4 + F64(i) / 3.0).floor_mod(1.0)
    snore = bed + xy(20.0 + 28.0 * age, -8.0 - 26.0 * age)
    label(pen, "rgb(247 236 214 / {1.0 - age * age})", "z", snore, 10.0 + 10.0 * age)
  }
}

fn out_of_lace(pen: Pen, level: Level, chase: Chase, elapsed: F64) {
  bootlace.draw(pen, level, chase, Piece { slackness: 1.0 })
  thief.draw_running(pen, level, chase, elapsed)
  hiker.draw(pen, level, chase, hiker.falling(chase, elapsed))
}

fn stuck(pen: Pen, level: Level, chase: Chase, elapsed: F64) {
  pose = hiker.falling(chase, elapsed * 0.4)
  bootlace.draw(pen, level, chase, Piece { slackness: 1.0, hands: hiker.stand(level) + pose.hands })
  thief.draw_running(pen, level, chase, elapsed)
  hiker.draw(pen, level, chase, pose)
}
